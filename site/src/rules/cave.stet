// The part of a grotto that's made of stone: what the player has built, and what has grown on it.
//
// The page calls two things a stalagmite. In the code's names, a stalagmite is one on the floor, a
// spire is one on a piece, and growth is both.
import ./floor { Floor }
import ./layout { Layout }
import ./spires { Spires }

pub data Cave { layout: Layout = Layout(), floor: Floor = Floor(), spires: Spires = Spires() }

// Takes away the growth that the layout has no room for. The tools leave that to this.
pub fn Cave.fitted(take self) -> Cave {
  @floor.fit(@layout)
  @spires.fit(@layout)
  self
}

// For Undo and Redo, this makes the change that turned `from` into `to`, and keeps what has grown
// since. No water ran between those two, so a count that fell there was cut down.
pub fn Cave.following(take self, from: Cave, to: Cave) -> Cave {
  @layout = copy to.layout
  @floor.follow(from.floor, to.floor)
  @spires.follow(@layout, from.spires, to.spires)
  @fitted()
}

// This cave and another tab's were both `shared`, and water has run in each since. So a spire's
// count may have fallen by crumbling, which takes a rule of its own. The floor never crumbles: it
// falls only when it's cut down, so it can follow the other tab just as it follows Undo.
pub fn Cave.merged(take self, shared: Cave, other: Cave) -> Cave {
  @layout = copy other.layout
  @floor.follow(shared.floor, other.floor)
  @spires.merge(@layout, shared.spires, other.spires)
  @fitted()
}
