// The grotto that's on the screen, which is the player's own or one that they're visiting.
import ../rules/cave { Cave }
import ../rules/grotto { Grotto }
import ../rules/history { ChangeKind }
import ../rules/layout { Refusal }
import ../rules/water { Strike }
import ../rules/workshop { ToSave, Workshop }
import ./hints
import ./home

const ticks_between_saves = 50

// While the player is in another cave, their own waits, and nothing is saved.
data Visit { title: Text, workshop: Workshop }

var visit: Visit? = none
pub live visiting = @visit?.title

// These two aren't live values, which would be compared in full on every tick.
fn shown() -> Workshop {
  if @visit is some(away) { away.workshop } else { home.workshop }
}

pub fn current() -> Grotto { shown().grotto }

// The water changes on every tick. Views that read only these aren't drawn again for that.
pub live layout = current().cave.layout
pub live floor = current().cave.floor
pub live spires = current().cave.spires
pub live can_undo = shown().can_undo()
pub live can_redo = shown().can_redo()

pub fn tick() -> List<Strike> {
  strikes = if edit @visit is some(away) { away.workshop.tick() } else { home.tick() }
  if current().ticks % ticks_between_saves == 0 { work_on_shown((edit _) => :growth) }
  strikes
}

// Changes the cave, or tells the player why it can't be done.
pub fn change(make_change: fn(edit Cave) fails Refusal, kind: ChangeKind = :alteration) {
  work_on_shown((edit workshop) => {
    var cave = copy workshop.grotto.cave
    make_change(edit cave) catch refusal {
      hints.explain(refusal)
      return :nothing
    }

    workshop.change(cave, kind)
  })
}

pub fn start_over() { change((edit cave) => cave = Cave {}, kind: :replacement) }

pub fn toggle_growth() {
  change((edit cave) => cave.layout.is_growing = not cave.layout.is_growing)
}

pub fn go_back() { work_on_shown((edit workshop) => workshop.go_back()) }

pub fn go_forward() { work_on_shown((edit workshop) => workshop.go_forward()) }

// During a visit, the player's own cave still catches up with other tabs, but has nothing to save.
fn work_on_shown(work: fn(edit Workshop) -> ToSave) {
  home.update((edit own) => {
    if edit @visit is some(away) {
      _ = work(edit away.workshop)
      :nothing
    } else {
      work(edit own)
    }
  })
}

// Whether the player has changed a cave that they're only visiting.
pub fn has_unkept_work() -> Bool { @visit is not none and @can_undo }

pub fn start_visit(title: Str, visited: Cave) {
  // Any earlier visit ends by go_home, so that the claim in app.stet covers this way out too.
  go_home()
  @visit = Visit { title, workshop: Workshop(Grotto(visited)) }
}

pub fn go_home() { @visit = none }

pub fn keep_visited() {
  ended = @visit.take() else return
  home.update((edit own) => own.replace_with(ended.workshop.grotto))
}
