// Undo and Redo. They go through what the player did, and leave what the water has done since.
import extra/undo
import ./floor { Floor }
import ./grotto { Cave }
import ./layout { Layout }

// The cave between two changes. Its floor grew from `first_floor` to `last_floor`, so a change did
// only what sets one version's last floor apart from the next one's first.
data Version {
  layout: Layout = Layout(),
  first_floor: Floor = Floor(),
  last_floor: Floor = Floor(),
}

pub type History { others: undo.History<Version>, present: Version }

pub fn History.new() -> History {
  History { others: undo.History<Version>.new(max_steps: 200), present: Version {} }
}

pub fn History.can_undo(self) -> Bool { @others.can_undo() }

pub fn History.can_redo(self) -> Bool { @others.can_redo() }

pub fn History.record(edit self, before: Cave, after: Cave) {
  if after == before { return }
  @others.record(Version { ..@present, layout: before.layout, last_floor: before.floor })
  @present = Version { layout: after.layout, first_floor: after.floor }
}

// This returns none if there's nothing to undo.
pub fn History.go_back(edit self, floor: Floor) -> Cave? {
  if not @can_undo() { return none }
  changed = replace(edit @present.first_floor, floor)
  @others.undo(edit @present)
  cave = restored(@present.layout, floor, changed, @present.last_floor)
  @present.last_floor = cave.floor
  cave
}

pub fn History.go_forward(edit self, floor: Floor) -> Cave? {
  if not @can_redo() { return none }
  undone = replace(edit @present.last_floor, floor)
  @others.redo(edit @present)
  cave = restored(@present.layout, floor, undone, @present.first_floor)
  @present.first_floor = cave.floor
  cave
}

fn restored(layout: Layout, take floor: Floor, from: Floor, to: Floor) -> Cave {
  floor.follow(from, to)
  floor.fit(layout)
  Cave { layout, floor }
}
