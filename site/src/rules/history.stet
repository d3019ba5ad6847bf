// Undo and Redo. They go through what the player did, and leave what the water has done since.
import extra/undo
import ./grotto { Cave }

// The cave between two changes. It grew from `first` to `last`, so a change did only what sets one
// version's last cave apart from the next one's first.
data Version { first: Cave = Cave {}, last: Cave = Cave {} }

pub type History { others: undo.History<Version>, present: Version }

pub fn History.new() -> History {
  History { others: undo.History<Version>.new(max_steps: 200), present: Version {} }
}

pub fn History.can_undo(self) -> Bool { @others.can_undo() }

pub fn History.can_redo(self) -> Bool { @others.can_redo() }

pub fn History.record(edit self, before: Cave, after: Cave) {
  if after == before { return }
  @others.record(Version { ..@present, last: before })
  @present = Version { first: after }
}

// This returns none if there's nothing to undo.
pub fn History.go_back(edit self, now: Cave) -> Cave? {
  if not @can_undo() { return none }
  changed = replace(edit @present.first, now)
  @others.undo(edit @present)
  @present.last = restored(now, changed, @present.last)
  @present.last
}

pub fn History.go_forward(edit self, now: Cave) -> Cave? {
  if not @can_redo() { return none }
  undone = replace(edit @present.last, now)
  @others.redo(edit @present)
  @present.first = restored(now, undone, @present.first)
  @present.first
}

fn restored(take cave: Cave, from: Cave, to: Cave) -> Cave {
  cave.layout = copy to.layout
  cave.floor.follow(from.floor, to.floor)
  cave.floor.fit(cave.layout)
  cave.spires.follow(cave.layout, from.spires, to.spires)
  cave.spires.fit(cave.layout)
  cave
}
