// The grotto that's on the screen.
import browser
import storage
import ../rules/cave { Cave }
import ../rules/floor { Floor }
import ../rules/grotto { Grotto, Tune }
import ../rules/history { ChangeKind }
import ../rules/layout { Layout, Refusal }
import ../rules/saves { Save, Stamp }
import ../rules/spires { Spires }
import ../rules/water { Strike }
import ../rules/workshop { ToSave, Workshop }
import ./hints

// These are saved apart. Every open tab saves its stalagmites as they grow, and that mustn't
// overwrite what was built in another.
live saved_layout = storage.slot("layout", Layout(), on.outside_change: catch_up())

live saved_floor =
  storage.slot("floor", Floor(), shows_notice: false, on.outside_change: catch_up())

live saved_spires =
  storage.slot("spires", Spires(), shows_notice: false, on.outside_change: catch_up())

live saved_stamp =
  storage.slot("stamp", Stamp {}, shows_notice: false, on.outside_change: catch_up())

// Each tab runs its own water. Only the one that changes the cave saves it, and only a load reads
// it.
live saved_tune = storage.slot("tune", Tune {})

// What this tab last wrote or read, by which it can tell what another has done since.
var seen = latest_save()

// Whether the browser has frozen this tab since it last saved.
var has_slept = false

const ticks_between_saves = 50

var home = Workshop(Grotto.resume(Cave { ..@seen.cave, spires: read_spires() }, @saved_tune.value))

// While the player is in another cave, their own waits, and nothing is saved.
data Visit { title: Text, workshop: Workshop }

var visit: Visit? = none
pub live visiting = @visit?.title

live shown = if @visit is some(away) { away.workshop } else { @home }
pub live current = @shown.grotto

// The water changes on every tick. Views that read only these aren't drawn again for that.
pub live layout = @current.cave.layout
pub live floor = @current.cave.floor
pub live spires = @current.cave.spires
pub live can_undo = @shown.can_undo()
pub live can_redo = @shown.can_redo()

pub fn tick() -> List<Strike> {
  strikes = if edit @visit is some(away) { away.workshop.tick() } else { @home.tick() }
  if @current.ticks % ticks_between_saves == 0 { work_on_shown((edit _) => :growth) }
  strikes
}

// Changes the cave, or tells the player why it can't be done.
pub fn change(make_change: fn(edit Cave) fails Refusal, kind: ChangeKind = :alteration) {
  work_on_shown((edit workshop) => {
    var cave = copy workshop.grotto.cave
    make_change(edit cave) catch refusal {
      hints.explain(refusal)
      return :nothing
    }

    workshop.change(cave, kind)
  })
}

pub fn start_over() { change((edit cave) => cave = Cave {}, kind: :replacement) }

pub fn toggle_growth() {
  change((edit cave) => cave.layout.is_growing = not cave.layout.is_growing)
}

pub fn go_back() { work_on_shown((edit workshop) => workshop.go_back()) }

pub fn go_forward() { work_on_shown((edit workshop) => workshop.go_forward()) }

// Work on a visit leaves the player's own cave with nothing to save.
fn work_on_shown(work: fn(edit Workshop) -> ToSave) {
  work_at_home((edit own) => {
    if edit @visit is some(away) {
      _ = work(edit away.workshop)
      :nothing
    } else {
      work(edit own)
    }
  })
}

// Whether the player has changed a cave that they're only visiting.
pub fn has_unkept_work() -> Bool { @visit is not none and @can_undo }

pub fn start_visit(title: Str, visited: Cave) {
  // Any earlier visit ends by go_home, so that the claim in app.stet covers this way out too.
  go_home()
  @visit = Visit { title, workshop: Workshop(Grotto(visited)) }
}

pub fn go_home() { @visit = none }

pub fn keep_visited() {
  ended = @visit.take() else return
  work_at_home((edit own) => own.replace_with(ended.workshop.grotto))
}

// All work on the player's own cave comes through here, so none builds on a save that's out of date
// or writes over one that it hasn't seen.
fn work_at_home(work: fn(edit Workshop) -> ToSave) {
  catch_up()
  match work(edit @home) {
    :nothing => {}
    :growth => {
      save_growth()
      finish_save(:alteration)
    }
    :whole_cave(kind) => {
      built = @home.grotto.cave.layout
      @saved_layout.set(built)
      if not built.is_growing { @saved_tune.set(@home.grotto.tune()) }
      save_growth()
      finish_save(kind)
    }
  }
}

fn save_growth() {
  @saved_floor.set(@home.grotto.cave.floor)
  @saved_spires.set(@home.grotto.cave.spires)
}

fn finish_save(kind: ChangeKind) {
  @saved_stamp.set(Stamp { number: @seen.stamp.number + 1, is_replacement: kind == :replacement })
  @seen = latest_save()
  @has_slept = false
}

// The slot refuses a count that's out of range, and this refuses one that has no piece to stand on.
fn read_spires() -> Spires {
  if @saved_spires.value.fits(@saved_layout.value) { @saved_spires.value } else { Spires() }
}

fn latest_save() -> Save {
  cave = Cave {
    layout: @saved_layout.value,
    floor: @saved_floor.value,
    spires: @saved_spires.value,
  }

  Save { cave, stamp: @saved_stamp.value }
}

task notice_freezing { document.on("freeze", _ => @has_slept = true) }

// Takes in what other tabs have saved. A tab that wakes hears of the parts in any order, and may
// act before it has heard of any, so this reads them all.
fn catch_up() {
  @saved_stamp.read_again()
  @saved_layout.read_again()
  @saved_floor.read_again()
  @saved_spires.read_again()
  earlier = replace(edit @seen, latest_save())
  if @seen != earlier { @home.take_in(earlier, @seen, @has_slept) }
}
