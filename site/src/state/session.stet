// The grotto that's on the screen.
import storage
import extra/undo
import widgets/toasts
import ../rules/floor { Floor }
import ../rules/grotto { Cave, Grotto }
import ../rules/layout { Layout, Refusal }
import ../rules/water { Strike }

// The two are saved apart. Every open tab saves its stalagmites as they grow, and that mustn't
// overwrite what was built in another.
live saved_layout = storage.slot("layout", Layout(), on.outside_change: follow_other_tab())
live saved_floor = storage.slot("floor", Floor(), shows_notice: false)

const ticks_between_saves = 50

pub var current = Grotto(Cave { layout: @saved_layout.value, floor: @saved_floor.value })

// The water changes on every tick. Views that read only these aren't drawn again for that.
pub live layout = @current.cave.layout
pub live floor = @current.cave.floor

var history = undo.History<Cave>.new(max_steps: 200)
pub live can_undo = @history.can_undo()
pub live can_redo = @history.can_redo()

pub fn tick() -> List<Strike> {
  strikes = @current.tick()
  if @current.ticks % ticks_between_saves == 0 { @saved_floor.set(@floor) }
  strikes
}

// Changes the cave, or tells the player why it can't be done.
pub fn change(make_change: fn(edit Cave) fails Refusal) {
  var cave = copy @current.cave
  @history.change(edit cave, make_change) catch refusal {
    toasts.show(reason_for(refusal))
    return
  }

  adopt(cave)
}

pub fn start_over() { change((edit cave) => cave = Cave {}) }

pub fn go_back() {
  var cave = copy @current.cave
  if @history.undo(edit cave) { adopt(cave) }
}

pub fn go_forward() {
  var cave = copy @current.cave
  if @history.redo(edit cave) { adopt(cave) }
}

fn adopt(cave: Cave) {
  @current.rebuild(cave)
  @saved_layout.set(@layout)
  @saved_floor.set(@floor)
}

// The history goes, since Undo would erase the other tab's work.
fn follow_other_tab() {
  @current.rebuild(Cave { layout: @saved_layout.value, floor: @floor })
  @history.clear()
}

table reason_for(refusal: Refusal) -> Str {
  :outside       => "That's solid rock."
  :occupied      => "There's a piece there already."
  :nothing_there => "That piece has gone."
  :in_the_way    => "Move the pieces away from the walls and the floor first."
}
