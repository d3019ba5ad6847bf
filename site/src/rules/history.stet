// Undo and Redo. They go through what the player did, and leave what the water has done since,
// unless that was in another cave altogether.
import extra/undo
import ./cave { Cave }

// A replacement is a whole other cave, as from Keep or Start over. No growth carries over into it.
pub data Change { cave: Cave, is_replacement: Bool = false }

// The cave between two changes. It grew from `first` to `last`, so a change did only what sets one
// version's last cave apart from the next one's first.
data Version { first: Cave = Cave {}, last: Cave = Cave {}, is_replacement: Bool = false }

pub type History { others: undo.History<Version>, present: Version }

pub fn History.new() -> History {
  History { others: undo.History<Version>.new(max_steps: 200), present: Version {} }
}

pub fn History.can_undo(self) -> Bool { @others.can_undo() }

pub fn History.can_redo(self) -> Bool { @others.can_redo() }

pub fn History.record(edit self, before: Cave, change: Change) {
  if change.cave == before { return }
  @others.record(Version { ..@present, last: before })
  @present = Version { first: change.cave, is_replacement: change.is_replacement }
}

// This returns none if there's nothing to undo.
pub fn History.go_back(edit self, now: Cave) -> Change? {
  if not @can_undo() { return none }
  changed = replace(edit @present.first, now)
  is_replacement = @present.is_replacement
  @others.undo(edit @present)
  if not is_replacement { @present.last = now.following(changed, @present.last) }
  Change { cave: @present.last, is_replacement }
}

pub fn History.go_forward(edit self, now: Cave) -> Change? {
  if not @can_redo() { return none }
  undone = replace(edit @present.last, now)
  @others.redo(edit @present)
  is_replacement = @present.is_replacement
  if not is_replacement { @present.first = now.following(undone, @present.first) }
  Change { cave: @present.first, is_replacement }
}
