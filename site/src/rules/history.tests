import ./helpers { at, count_at, drip_on }
import ./layout { Layout }
import ./link
import ./sketch { sketch }
import ./tools

// These are all at the foot of the leak's column, where pieces and the stalagmite meet.
type Row = Int where 4 <= it <= 6

type Step =
  | set(Row)
  | chisel(Row)
  | start_over
  | grow(u8)
  | back
  | forward
  | set_stone(Row)
  | drag(Row, Row)
  | strike(Row, u8)
  | keep_a_ledge
  | keep_a_stone(Row, u8)

table kind_of(step: Step) -> ChangeKind {
  :start_over or :keep_a_ledge or :keep_a_stone(_, _) => :replacement
  else => :alteration
}

// As on the page, a step that's refused changes nothing.
fn after(steps: [Step]) -> Cave {
  var cave = Cave {}, history = History()
  for step in steps {
    before = copy cave
    match step {
      :set(row) => tools.tap(edit cave, at(0, row), :piece(:cup(2))) catch _ { continue }
      :chisel(row) => tools.tap(edit cave, at(0, row), :remove)
      :start_over => cave = Cave {}
      :grow(drops) => for _ in 0..drops { cave.floor.deposit(cave.layout, 0) }
      :back => cave = history.go_back(cave)?.cave else continue
      :forward => cave = history.go_forward(cave)?.cave else continue
      :set_stone(row) => tools.tap(edit cave, at(0, row), :piece(:hollow(4))) catch _ { continue }
      :drag(from, to) => tools.drag(edit cave, at(0, from), at(0, to)) catch _ { continue }
      :strike(row, drops) => drip_on(edit cave, at(0, row), drops)
      :keep_a_ledge => cave = Cave { layout: sketch([".", ".", ".", ".", ".", "^"]) }
      :keep_a_stone(row, drops) => {
        cave = Cave {}
        cave.layout.set(at(0, row), :hollow(4))
        drip_on(edit cave, at(0, row), drops)
      }
    }

    if step is not :grow(_) | :strike(_, _) | :back | :forward {
      cave = cave.fitted()
      history.record(before, Change { cave, kind: kind_of(step) })
    }
  }

  cave
}

fn height_after(steps: [Step]) -> Int {
  cave = after(steps)
  cave.floor.height(cave.layout, 0)
}

test "Undo mends a stalagmite that the change broke, and Redo breaks it again" {
  step = each(Step.set(6), Step.chisel(6), Step.start_over)
  expect height_after([:grow(100), step]) == 0
  expect height_after([:grow(100), step, :grow(5), :back]) == 2
  expect height_after([:grow(100), step, :grow(5), :back, :grow(5), :forward]) == 0
}

test "neither Undo nor Redo takes back what has grown" {
  expect height_after([:set(4), :grow(50), :back, :grow(50), :forward]) == 2
}

test "Redo mends a stalagmite that Undo put a piece back into" {
  expect height_after([:set(6), :chisel(6), :grow(100), :back]) == 0
  expect height_after([:set(6), :chisel(6), :grow(100), :back, :forward]) == 2
}

test "undoing everything and redoing it all loses nothing" (steps: List<Step>) {
  (undos, redos) = (List.filled(steps.size, Step.back), List.filled(steps.size, Step.forward))
  (first, again) = (after(steps + redos), after(steps + redos + undos + redos))
  if steps.size <= 200 { expect after(steps + undos).layout == Layout() }
  expect again.layout == first.layout
  expect again.floor.height(again.layout, 0) == first.floor.height(first.layout, 0)
  expect again.floor.progress(0) == first.floor.progress(0)
  expect again.spires == first.spires
}

test "Undo goes back 200 changes, and no further" {
  (count, pieces_left) = each((200, 0), (201, 1))
  steps = List.filled(count, Step.set(4)) + List.filled(count, Step.back)
  expect after(steps).layout.pieces.size == pieces_left
}

// The steps begin with a stone in row 5, whose count is 130.
fn count_after(steps: [Step]) -> Int {
  start: List<Step> = [:set_stone(5), :strike(5, 130)]
  count_at(after(start + steps), at(0, 5))
}

test "Undo brings back the count that a change took from a piece, and Redo takes it again" {
  step = each(Step.chisel(4), Step.chisel(5), Step.set(4), Step.drag(5, 6), Step.start_over)
  expect count_after([step]) == 0
  expect count_after([step, :back]) == 130
  expect count_after([step, :back, :strike(5, 5), :forward]) == 0
}

test "a piece keeps its count through a tap, a drag that goes nowhere, and a change below it" {
  expect count_after([each(Step.set_stone(5), Step.drag(5, 5), Step.set(6), Step.chisel(6))]) == 130
}

test "a lost count doesn't come back when the pieces are put back by hand" {
  expect count_after([:drag(5, 6), :drag(6, 5)]) == 0
  expect count_after([:set(4), :chisel(4)]) == 0
  expect count_after([:chisel(5), :set_stone(5)]) == 0
}

test "neither Undo nor Redo takes back a piece's growth, or its crumbling" {
  expect count_after([:set_stone(5), :strike(5, 20), :back]) == 150
  expect count_after([:set_stone(5), :strike(5, 110), :back]) == 10
  expect count_after([:set_stone(5), :back, :strike(5, 110), :forward]) == 10
  expect count_after([:chisel(4), :strike(5, 140), :back]) == 140
}

test "undoing a kept cave doesn't give a stone the count of a ledge that took its place" {
  expect count_after([:keep_a_ledge, :strike(5, 160), :back]) == 130
  expect count_after([:keep_a_ledge, :strike(5, 160), :back, :strike(5, 70), :forward]) == 160
}

test "two caves that look the same are equal, so going from one to the other isn't a change" (
  steps: List<Step>,
) {
  cave = after([Step.grow(1), :start_over, :back, :forward] + steps)
  expect link.decode(link.encode(cave)) == cave
}

fn is_growth(step: Step) -> Bool { step is :grow(_) | :strike(_, _) }

// Makes these changes, takes them back, and leaves what has grown.
fn tried_after(start: [Step], steps: [Step]) -> List<Step> {
  var taken = start + [], changes = 0
  for step in steps {
    if step is :back | :forward { continue }
    before = after(taken)
    taken.push(step)
    if not is_growth(step) and after(taken) != before { changes += 1 }
  }

  taken + List.filled(changes, Step.back)
}

test "a cave that was replaced comes back exactly, whatever went on in the other" (
  earlier: List<Step>,
  kept: (Row, u8)?,
  away: List<Step>,
  home: List<Step>,
) {
  replacement = if kept is some((row, drops)) { Step.keep_a_stone(row, drops) } else { :start_over }
  if after(earlier + [replacement]) == after(earlier) { return }

  at_undo = tried_after(earlier + [replacement], away)

  // After 200 more changes, Undo no longer reaches the replacement.
  if at_undo[earlier.size..].count(step => step == :back) >= 200 { return }
  expect after(at_undo + [Step.back]) == after(earlier)

  at_redo = at_undo + [Step.back] + home.filter(is_growth)
  expect after(at_redo + [Step.forward]) == after(at_undo)
  expect after(at_redo + [Step.forward, :grow(40), :strike(5, 40), :back]) == after(at_redo)
}
