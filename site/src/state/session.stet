// The grotto that's on the screen.
import browser
import storage
import ../rules/cave { Cave }
import ../rules/floor { Floor }
import ../rules/grotto { Grotto, Tune }
import ../rules/history { Change, History }
import ../rules/layout { Layout, Refusal }
import ../rules/saves { Save, Stamp }
import ../rules/spires { Spires }
import ../rules/water { Strike }
import ./hints

// These are saved apart. Every open tab saves its stalagmites as they grow, and that mustn't
// overwrite what was built in another.
live saved_layout = storage.slot("layout", Layout(), on.outside_change: catch_up())

live saved_floor =
  storage.slot("floor", Floor(), shows_notice: false, on.outside_change: catch_up())

live saved_spires =
  storage.slot("spires", Spires(), shows_notice: false, on.outside_change: catch_up())

live saved_stamp =
  storage.slot("stamp", Stamp {}, shows_notice: false, on.outside_change: catch_up())

// Each tab runs its own water. Only the one that changes the cave saves it, and only a load reads
// it.
live saved_tune = storage.slot("tune", Tune {})

// What this tab last wrote or read, by which it can tell what another has done since.
var seen = latest_save()

// Whether the browser has frozen this tab since it last saved.
var has_slept = false

const ticks_between_saves = 50

pub var current = Grotto.resume(Cave { ..@seen.cave, spires: read_spires() }, @saved_tune.value)

// The water changes on every tick. Views that read only these aren't drawn again for that.
pub live layout = @current.cave.layout
pub live floor = @current.cave.floor
pub live spires = @current.cave.spires

var history = History()
pub live can_undo = @history.can_undo()
pub live can_redo = @history.can_redo()

// While the player is in another cave, their own waits here, and nothing is saved.
data Visit { title: Text, home: Grotto, home_history: History }

var visit: Visit? = none
pub live visiting = @visit?.title

pub fn tick() -> List<Strike> {
  strikes = @current.tick()
  if @current.ticks % ticks_between_saves == 0 {
    catch_up()
    save_growth()
  }

  strikes
}

// Changes the cave, or tells the player why it can't be done.
pub fn change(make_change: fn(edit Cave) fails Refusal, is_replacement: Bool = false) {
  catch_up()
  before = copy @current.cave
  var cave = copy before
  make_change(edit cave) catch refusal {
    hints.explain(refusal)
    return
  }

  if cave == before { return save_growth() }
  adopt(Change { cave, is_replacement })
  @history.record(before, Change { cave: @current.cave, is_replacement })
}

pub fn start_over() { change((edit cave) => cave = Cave {}, is_replacement: true) }

pub fn toggle_growth() {
  change((edit cave) => cave.layout.is_growing = not cave.layout.is_growing)
}

pub fn go_back() {
  catch_up()
  if @history.go_back(@current.cave) is some(step) { adopt(step) }
}

pub fn go_forward() {
  catch_up()
  if @history.go_forward(@current.cave) is some(step) { adopt(step) }
}

fn adopt(step: Change) {
  @current.rebuild(step.cave)
  save_cave(step.is_replacement)
}

fn save_cave(is_replacement: Bool) {
  if @visit is not none { return }
  @saved_layout.set(@layout)
  if not @layout.is_growing { @saved_tune.set(@current.tune()) }
  save_growth(is_replacement: is_replacement)
}

// The slot refuses a count that's out of range, and this refuses one that has no piece to stand on.
fn read_spires() -> Spires {
  if @saved_spires.value.fits(@saved_layout.value) { @saved_spires.value } else { Spires() }
}

fn save_growth(is_replacement: Bool = false) {
  if @visit is not none { return }
  @saved_floor.set(@floor)
  @saved_spires.set(@spires)
  @saved_stamp.set(Stamp { number: @seen.stamp.number + 1, is_replacement })
  @seen = latest_save()
  @has_slept = false
}

fn latest_save() -> Save {
  cave = Cave {
    layout: @saved_layout.value,
    floor: @saved_floor.value,
    spires: @saved_spires.value,
  }

  Save { cave, stamp: @saved_stamp.value }
}

// Whether the player has changed a cave that they're only visiting.
pub fn has_unkept_work() -> Bool { @visit is not none and @can_undo }

pub fn start_visit(title: Str, visited: Cave) {
  go_home()
  @visit = Visit { title, home: @current, home_history: @history }
  @current = Grotto(visited)
  @history = History()
}

pub fn go_home() {
  ended = @visit.take() else return
  @current = ended.home
  @history = ended.home_history
}

// The water comes too, so the tune plays on.
pub fn keep_visited() {
  catch_up()
  ended = @visit.take() else return
  @history = ended.home_history
  @history.record(ended.home.cave, Change { cave: @current.cave, is_replacement: true })
  save_cave(true)
}

task notice_freezing { document.on("freeze", _ => @has_slept = true) }

// Takes in what other tabs have saved. A tab that wakes hears of the parts in any order, and may
// act before it has heard of any, so this reads them all, and comes before every change and save.
fn catch_up() {
  @saved_stamp.read_again()
  @saved_layout.read_again()
  @saved_floor.read_again()
  @saved_spires.read_again()
  earlier = replace(edit @seen, latest_save())
  if @seen == earlier { return }
  if edit @visit is some(away) {
    take_in(edit away.home, edit away.home_history, earlier, @seen, @has_slept)
  } else {
    take_in(edit @current, edit @history, earlier, @seen, @has_slept)
  }
}

fn take_in(edit home: Grotto, edit steps: History, from: Save, to: Save, has_slept: Bool) {
  // Undo would erase the other tab's work.
  if to.cave.layout != home.cave.layout { steps = History() }
  home.rebuild(saves.caught_up(home.cave, from, to, has_slept))
}
