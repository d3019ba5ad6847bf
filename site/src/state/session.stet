// The grotto that's on the screen.
import extra/undo
import widgets/toasts
import ../rules/grotto { Cave, Grotto }
import ../rules/layout { Refusal }
import ../rules/water { Strike }

pub var current = Grotto(Cave {})

// The water changes on every tick. Views that read only these aren't drawn again for that.
pub live layout = @current.cave.layout
pub live floor = @current.cave.floor

var history = undo.History<Cave>.new(max_steps: 200)
pub live can_undo = @history.can_undo()
pub live can_redo = @history.can_redo()

pub fn tick() -> List<Strike> { @current.tick() }

// Changes the cave, or tells the player why it can't be done.
pub fn change(make_change: fn(edit Cave) fails Refusal) {
  var cave = copy @current.cave
  @history.change(edit cave, make_change) catch refusal {
    toasts.show(reason_for(refusal))
    return
  }

  @current.rebuild(cave)
}

pub fn start_over() { change((edit cave) => cave = Cave {}) }

pub fn go_back() {
  var cave = copy @current.cave
  if @history.undo(edit cave) { @current.rebuild(cave) }
}

pub fn go_forward() {
  var cave = copy @current.cave
  if @history.redo(edit cave) { @current.rebuild(cave) }
}

table reason_for(refusal: Refusal) -> Str {
  :outside       => "That's solid rock."
  :occupied      => "There's a piece there already."
  :nothing_there => "That piece has gone."
  :in_the_way    => "Move the pieces away from the walls and the floor first."
}
