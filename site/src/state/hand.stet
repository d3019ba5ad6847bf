// What the player is holding, and where they're pointing it.
import ../rules/cavern { Cell }
import ../rules/layout { Layout, Piece }
import ../rules/tools { Choice, Tool }
import ./audio
import ./session

pub var tool = Tool.hollow

const first_choices: List<Choice> = [
  :piece(:hollow(4)), :piece(:ledge(:both)), :piece(:cup(3)), :remove,
]

// Each tool keeps its choice while the others are used.
pub var choices = Map.of(first_choices, first => (first.tool(), first))
pub live choice = @choices[@tool]

// A pointer that's down. The cave doesn't change until it's lifted, so a press that's interrupted
// can just be forgotten.
data Press { pointer: Int, start: Cell, is_on_piece: Bool, has_moved: Bool = false }

var press: Press? = none
var pointed_at: Cell? = none

// The cavern may have shrunk since the player last pointed.
pub live cursor = if @pointed_at is some(cell) and session.layout.cavern.has(cell) {
  some(cell)
} else {
  none
}

// The cell of the piece that's being dragged.
pub live lifted = match @press {
  some(held) if held.has_moved and held.is_on_piece => some(held.start)
  else => none
}

// The piece that would land at the cursor, and the layout as it would then be.
pub live ghost = ghost_piece()
pub live preview = preview_layout()

fn ghost_piece() -> Piece? {
  if session.layout.pieces.has(try @cursor) { return none }
  if @lifted is some(from) { return session.layout.at(from) }
  if @choice is :piece(piece) { piece } else { none }
}

fn preview_layout() -> Layout {
  var imagined = copy session.layout
  if (@cursor, @ghost) is (some(cell), some(landing)) {
    if @lifted is some(from) { imagined.remove(from) }
    imagined.set(cell, landing) catch _ { panic("the cursor is inside the cavern") }
  }

  imagined
}

pub fn pick_up(chosen: Tool) { @tool = chosen }

pub fn choose(chosen: Choice) { @choices[chosen.tool()] = chosen }

pub fn tap(cell: Cell) { tap_with(@choice, cell) }

// This works whichever tool is in hand.
pub fn remove(cell: Cell) { tap_with(:remove, cell) }

fn tap_with(used: Choice, cell: Cell) {
  session.change((edit cave) => tools.tap(edit cave, cell, used))
  if session.layout.at(cell) is some(left) and tools.sounds(used, left) { audio.audition(cell) }
}

fn move(from: Cell, to: Cell) {
  session.change((edit cave) => tools.drag(edit cave, from, to))
}

// The keyboard's cursor starts under the leak.
pub fn show_cursor() {
  if @cursor is none { @pointed_at = Cell { column: 0, row: 3 } }
}

// Moves the cursor, and if it `carries`, the piece that's under it.
pub fn step(across: Int, down: Int, carries: Bool = false) {
  from = @cursor else return
  to = Cell { column: from.column + across, row: from.row + down }
  if not session.layout.cavern.has(to) { return }
  if carries and session.layout.pieces.has(from) {
    move(from, to)
    was_blocked = session.layout.pieces.has(from)
    if was_blocked { return }
  }

  @pointed_at = to
}

// A second finger is ignored for as long as the first is down.
fn is_other(pointer: Int) -> Bool { @press is some(held) and held.pointer != pointer }

pub fn press_on(cell: Cell, pointer: Int) {
  if is_other(pointer) { return }
  @press = Press { pointer, start: cell, is_on_piece: session.layout.pieces.has(cell) }
  @pointed_at = cell
}

pub fn point_at(cell: Cell?, pointer: Int) {
  if is_other(pointer) { return }
  @pointed_at = cell
  if edit @press is some(held) and cell != held.start { held.has_moved = true }
}

pub fn release(pointer: Int) {
  if is_other(pointer) { return }
  held = @press.take() else return
  cell = @cursor else return
  if not held.has_moved {
    tap(cell)
  } else if held.is_on_piece {
    move(held.start, cell)
  } else if @ghost is not none {
    // A finger can slide to the right cell before it lets go.
    tap(cell)
  }
}

pub fn cancel() {
  @press = none
  @pointed_at = none
}
