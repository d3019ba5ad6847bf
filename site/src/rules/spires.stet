// The stalagmites that grow on pieces. The code calls them spires, to tell them from the floor's.
// Each goes by the cell of its piece, and stands in the cell above that.
import json { Json }
import ./cavern { Cell }
import ./layout { Layout }
import ./water { Drop, Strike }

// A low spire doesn't catch the water any sooner.
pub type Height = low | half_row | whole_row

// The counts at which a spire reaches each height.
pub const half_row_at = 60
pub const whole_row_at = 120

// What a spire stands on.
pub table Base | crumbles_at: Int {
  ledge        | 170
  hollow       | 230
}

Base is Json

// This is none if no spire can grow on this cell.
pub fn base_at(layout: Layout, cell: Cell) -> Base? {
  spec is_open = cell.row > 0
    and every other, _ in layout.pieces { other.column != cell.column or other.row != cell.row - 1 }
  claim (result == :ledge) == (is_open and layout.at(cell) is some(:ledge(_)))
  claim (result == :hollow) == (is_open and layout.at(cell) is some(:hollow(_)))

  if cell.row <= 0 or layout.pieces.has(cell.above()) { return none }
  match try layout.at(cell) {
    :ledge(_) => :ledge
    :hollow(_) => :hollow
    :cup(_) => none
  }
}

// It knows its base, so that its count can't pass to another kind of piece in the same cell.
data Spire { base: Base, count: Int } where 0 <= count < base.crumbles_at
Spire is Json

pub type Spires { standing: Map<Cell, Spire> }
pub Spires is Json

pub fn Spires.new() -> Spires { Spires { standing: Map() } }

pub fn Spires.count(self, layout: Layout, cell: Cell) -> Int {
  // A spire never hangs in the air, reaches into the roof or shares a cell with a piece.
  claim if result != 0 {
    layout.pieces.has(cell)
      and layout.cavern.has(cell.above())
      and not layout.pieces.has(cell.above())
  }

  spire = @standing.get(cell) else return 0
  if base_at(layout, cell) == spire.base { spire.count } else { 0 }
}

pub fn Spires.height(self, layout: Layout, cell: Cell) -> Height {
  claim (result == :half_row) == (60 <= @count(layout, cell) < 120)
  claim (result == :whole_row) == (@count(layout, cell) >= 120)

  count = @count(layout, cell)
  if count >= whole_row_at { :whole_row } else if count >= half_row_at { :half_row } else { :low }
}

// If a drop meets a tip on the coming tick, this returns it as one that's due at the piece. A drop
// that a spire has risen past meets it at once.
pub fn Spires.meet(self, layout: Layout, drop: Drop) -> Drop {
  // A whole row saves a drop the two ticks of its last row. Once it's in that row, either height
  // saves one.
  claim (result.to != drop.to) == (drop.ticks_left <= 1 and @count(layout, drop.to.below()) >= 120)
  claim if result.to == drop.to {
    is_caught = drop.ticks_left == 2 and @count(layout, drop.to) >= 60
    result == if is_caught { Drop { ..drop, ticks_left: 1 } } else { drop }
  }

  // No drop is sent aside, past a piece, or into a hollow without ringing it.
  claim if result.to != drop.to {
    result.to == drop.to.below()
      and layout.at(drop.to) is none
      and result.source == :air
      and result.ticks_left == 1
  }

  if drop.ticks_left <= 1 and @height(layout, drop.to.below()) == :whole_row {
    // It has crossed open air, so it rings a hollow even if it last left one.
    Drop { from: drop.to, to: drop.to.below(), source: :air, ticks_left: 1 }
  } else if drop.ticks_left == 2 and @height(layout, drop.to) != :low {
    Drop { ..drop, ticks_left: 1 }
  } else {
    drop
  }
}

// A bare piece has no entry, so that two caves with the same counts are equal.
fn Spires.put(edit self, cell: Cell, base: Base, count: Int) {
  if count == 0 { @chip(cell) } else { @standing[cell] = Spire { base, count } }
}

// Counts each of a tick's strikes, and returns one more for each spire that crumbles.
pub fn Spires.grow(edit self, layout: Layout, strikes: [Strike]) -> List<Strike> {
  claim @has_counted(old self, layout, strikes, result)
  claim every strike in result { strike.impact == :crumble }
  claim if (old self).fits(layout) { @fits(layout) }
  claim if not layout.is_growing { identical(self, old self) }

  if not layout.is_growing { return [] }
  var crumbled = List<Strike>()
  for index, strike in strikes {
    invariant @has_counted(old self, layout, strikes[..index], crumbled)

    base = base_at(layout, strike.cell) else continue
    count = @count(layout, strike.cell) + 1
    if count < base.crumbles_at {
      @put(strike.cell, base, count)
    } else {
      @put(strike.cell, base, 0)
      crumbled.push(Strike { cell: strike.cell, impact: :crumble })
    }
  }

  crumbled
}

// Each strike is either in its piece's count, or among the 170 or 230 of a spire that has crumbled.
pub spec fn Spires.has_counted(
  self,
  earlier: Spires,
  layout: Layout,
  strikes: [Strike],
  crumbled: [Strike],
) -> Bool {
  every cell: Cell {
    can_grow = layout.is_growing and base_at(layout, cell) is not none
    gained = if can_grow { strikes.count(strike => strike.cell == cell) } else { 0 }
    crumbles = crumbled.count(strike => strike.cell == cell)
    (count, total) = (@count(layout, cell), earlier.count(layout, cell) + gained)
    if layout.at(cell) is some(:ledge(_)) {
      0 <= count < 170 and count + 170 * crumbles == total
    } else {
      0 <= count < 230 and count + 230 * crumbles == total
    }
  }
}

// This returns false if the count is impossible at this cell.
pub fn Spires.set(edit self, layout: Layout, cell: Cell, count: Int) -> Bool {
  base = base_at(layout, cell) else return count == 0
  if count < 0 or count >= base.crumbles_at { return false }
  @put(cell, base, count)
  true
}

pub fn Spires.chip(edit self, cell: Cell) { _ = @standing.swap_remove(cell) }

pub fn Spires.fits(self, layout: Layout) -> Bool {
  @standing.all((cell, spire) => base_at(layout, cell) == spire.base)
}

// Forgets each spire whose piece has gone, or now has another above it.
pub fn Spires.fit(edit self, layout: Layout) {
  claim @fits(layout)
  claim every cell: Cell { @count(layout, cell) == (old self).count(layout, cell) }

  @standing.retain((cell, spire) => base_at(layout, cell) == spire.base)
}

// Takes in a change that turned other spires from `from` into `to`. As on the floor, a count falls
// only if the change cut it down, and rises only if the change added to it.
pub fn Spires.follow(edit self, layout: Layout, from: Spires, to: Spires) {
  for cell, _ in layout.pieces {
    base = base_at(layout, cell) else continue
    (own, earlier, later) = (@count(layout, cell), from.count(layout, cell), to.count(layout, cell))
    if later < min(own, earlier) or later > max(own, earlier) { @put(cell, base, later) }
  }
}

// These spires and another tab's were both `shared`, and each has gone on from there. Counts go
// round, so the one that's kept is the one that has gone further, and not the larger. To be
// chiseled is to go round to 0.
pub fn Spires.merge(edit self, layout: Layout, shared: Spires, others: Spires) {
  for cell, _ in layout.pieces {
    base = base_at(layout, cell) else continue
    (own, start, other) =
      (@count(layout, cell), shared.count(layout, cell), others.count(layout, cell))
    if (other - start).floor_mod(base.crumbles_at) > (own - start).floor_mod(base.crumbles_at) {
      @put(cell, base, other)
    }
  }
}
