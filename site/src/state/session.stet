// The grotto that's on the screen.
import storage
import ../rules/floor { Floor }
import ../rules/grotto { Cave, Grotto }
import ../rules/history { History }
import ../rules/layout { Layout, Refusal }
import ../rules/spires { Spires }
import ../rules/water { Strike }
import ./hints

// These are saved apart. Every open tab saves its stalagmites as they grow, and that mustn't
// overwrite what was built in another.
live saved_layout = storage.slot("layout", Layout(), on.outside_change: follow_layout())

live saved_floor =
  storage.slot("floor", Floor(), shows_notice: false, on.outside_change: follow_floor())

live saved_spires =
  storage.slot("spires", Spires(), shows_notice: false, on.outside_change: follow_spires())

// The stalagmites as they were last saved, by which this tab can tell what another has done to
// them.
var shared_floor = @saved_floor.value
var shared_spires = read_spires()

const ticks_between_saves = 50

pub var current =
  Grotto(Cave { layout: @saved_layout.value, floor: @shared_floor, spires: @shared_spires })

// The water changes on every tick. Views that read only these aren't drawn again for that.
pub live layout = @current.cave.layout
pub live floor = @current.cave.floor
pub live spires = @current.cave.spires

var history = History()
pub live can_undo = @history.can_undo()
pub live can_redo = @history.can_redo()

// While the player is in another cave, their own waits here, and nothing is saved.
data Visit { title: Text, home: Grotto, home_history: History }

var visit: Visit? = none
pub live visiting = @visit?.title

pub fn tick() -> List<Strike> {
  strikes = @current.tick()
  if @visit is none and @current.ticks % ticks_between_saves == 0 { save_stalagmites() }
  strikes
}

// Changes the cave, or tells the player why it can't be done.
pub fn change(make_change: fn(edit Cave) fails Refusal) {
  before = copy @current.cave
  var cave = copy before
  make_change(edit cave) catch refusal {
    hints.explain(refusal)
    return
  }

  adopt(cave)
  @history.record(before, @current.cave)
}

pub fn start_over() { change((edit cave) => cave = Cave {}) }

pub fn toggle_growth() {
  change((edit cave) => cave.layout.is_growing = not cave.layout.is_growing)
}

pub fn go_back() {
  if @history.go_back(@current.cave) is some(cave) { adopt(cave) }
}

pub fn go_forward() {
  if @history.go_forward(@current.cave) is some(cave) { adopt(cave) }
}

fn adopt(cave: Cave) {
  @current.rebuild(cave)
  if @visit is none {
    @saved_layout.set(@layout)
    save_stalagmites()
  }
}

// The slot refuses a count that's out of range, and this refuses one that has no piece to stand on.
fn read_spires() -> Spires {
  if @saved_spires.value.fits(@saved_layout.value) { @saved_spires.value } else { Spires() }
}

fn save_stalagmites() {
  @shared_floor = @floor
  @saved_floor.set(@floor)
  @shared_spires = @spires
  @saved_spires.set(@spires)
}

// Whether the player has changed a cave that they're only visiting.
pub fn has_unkept_work() -> Bool { @visit is not none and @can_undo }

pub fn start_visit(title: Str, visited: Cave) {
  go_home()
  @visit = Visit { title, home: @current, home_history: @history }
  @current = Grotto(visited)
  @history = History()
}

pub fn go_home() {
  ended = @visit.take() else return
  @current = ended.home
  @history = ended.home_history
}

pub fn keep_visited() {
  visited = copy @current.cave
  go_home()
  change((edit cave) => cave = visited)
}

fn follow_layout() {
  built = @saved_layout.value
  if edit @visit is some(away) {
    catch_up(edit away.home, edit away.home_history, built)
  } else {
    catch_up(edit @current, edit @history, built)
  }
}

// The history goes, since Undo would erase the other tab's work.
fn catch_up(edit home: Grotto, edit steps: History, built: Layout) {
  // The same pieces may have been saved in another order.
  if built == home.cave.layout { return }
  if built.is_growing {
    home.rebuild(Cave { ..home.cave, layout: built })
  } else {
    // The player is keeping the stage that the other tab had, so what's unsaved here mustn't move
    // it.
    home.rebuild(Cave { layout: built, floor: @shared_floor, spires: @shared_spires })
  }

  steps = History()
}

fn follow_floor() {
  earlier = replace(edit @shared_floor, @saved_floor.value)
  if edit @visit is some(away) {
    regrow(edit away.home, earlier, @shared_floor)
  } else {
    regrow(edit @current, earlier, @shared_floor)
  }
}

fn regrow(edit home: Grotto, from: Floor, to: Floor) {
  var cave = copy home.cave
  cave.floor.follow(from, to)
  home.rebuild(cave)
}

fn follow_spires() {
  earlier = replace(edit @shared_spires, @saved_spires.value)
  if edit @visit is some(away) {
    merge_spires(edit away.home, earlier, @shared_spires)
  } else {
    merge_spires(edit @current, earlier, @shared_spires)
  }
}

fn merge_spires(edit home: Grotto, from: Spires, to: Spires) {
  var cave = copy home.cave
  cave.spires.merge(cave.layout, from, to)
  home.rebuild(cave)
}
