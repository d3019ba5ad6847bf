// Undo and Redo. They go through what the player did, and leave what the water has done since,
// unless that was in another cave altogether.
import extra/undo
import ./cave { Cave }

// An alteration is made to the cave that's there. A replacement is a whole other cave, as from Keep
// or Start over, and no growth carries over into it.
pub type ChangeKind = alteration | replacement

pub data Change { cave: Cave, kind: ChangeKind }

// The cave between two changes. It grew from `first` to `last`, so a change did only what sets one
// version's last cave apart from the next one's first.
data Version { first: Cave = Cave {}, last: Cave = Cave {}, made_by: ChangeKind = :alteration }

pub type History { others: undo.History<Version>, present: Version }

pub fn History.new() -> History {
  History { others: undo.History<Version>.new(max_steps: 200), present: Version {} }
}

pub fn History.can_undo(self) -> Bool { @others.can_undo() }

pub fn History.can_redo(self) -> Bool { @others.can_redo() }

pub fn History.record(edit self, before: Cave, change: Change) {
  if change.cave == before { return }
  @others.record(Version { ..@present, last: before })
  @present = Version { first: change.cave, made_by: change.kind }
}

// This returns none if there's nothing to undo.
pub fn History.go_back(edit self, now: Cave) -> Change? {
  if not @can_undo() { return none }
  changed = replace(edit @present.first, now)
  kind = @present.made_by
  @others.undo(edit @present)
  if kind == :alteration { @present.last = now.following(changed, @present.last) }
  Change { cave: @present.last, kind }
}

pub fn History.go_forward(edit self, now: Cave) -> Change? {
  if not @can_redo() { return none }
  undone = replace(edit @present.last, now)
  @others.redo(edit @present)
  kind = @present.made_by
  if kind == :alteration { @present.first = now.following(undone, @present.first) }
  Change { cave: @present.first, kind }
}
