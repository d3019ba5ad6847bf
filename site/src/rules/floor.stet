// Each drop that reaches the floor leaves a little lime, and enough of it makes a stalagmite.
import json { Json }
import ./cavern { Cell }
import ./layout { Layout }

// In rows.
pub type Height = Int where 0 <= it <= 4

// How many drops it takes to reach each height. Each row takes longer than the last, so that the
// first comes within a minute and the cave is still changing half an hour later.
const lime_for_height = [0, 30, 100, 300, 800]

pub type Lime = Int where 0 <= it <= 800

// The lime in each column.
pub type Floor { lime: Map<Int, Lime> }
pub Floor is Json

pub fn Floor.new() -> Floor { Floor { lime: Map() } }

pub fn Floor.lime_in(self, column: Int) -> Lime { @lime.get(column) else 0 }

// A bare column has no entry, so that two caves with the same counts are equal.
fn Floor.put(edit self, column: Int, lime: Lime) {
  if lime == 0 { @lime.retain((other, _) => other != column) } else { @lime[column] = lime }
}

fn height_for(lime: Lime) -> Height {
  for height in reverse 1..lime_for_height.size {
    if lime >= lime_for_height[height] { return height }
  }

  0
}

// How tall a stalagmite can grow here before it meets a piece.
fn headroom(layout: Layout, column: Int) -> Height {
  claim every cell, _ in layout.pieces {
    if cell.column == column { cell.row < layout.cavern.rows - result }
  }

  for height in 0..4 {
    if layout.pieces.has(Cell { column, row: layout.cavern.rows - 1 - height }) { return height }
  }

  4
}

// Lime doesn't build up behind a piece, or the stalagmite would shoot up once the piece was gone.
fn most_lime(layout: Layout, column: Int) -> Lime {
  claim result == room_for_lime(layout, column)

  room = headroom(layout, column)
  if lime_for_height.get(room + 1) is some(too_much) { too_much - 1 } else { lime_for_height[room] }
}

pub fn Floor.height(self, layout: Layout, column: Int) -> Height {
  // It reaches each row that it has the lime for, unless there's a piece in that row or below it.
  claim (result >= 1) == (@lime_in(column) >= 30 and is_clear(layout, column, 1))
  claim (result >= 2) == (@lime_in(column) >= 100 and is_clear(layout, column, 2))
  claim (result >= 3) == (@lime_in(column) >= 300 and is_clear(layout, column, 3))
  claim (result >= 4) == (@lime_in(column) >= 800 and is_clear(layout, column, 4))

  min(height_for(@lime_in(column)), headroom(layout, column))
}

// Whether this many rows at the foot of a column have no piece in them.
spec fn is_clear(layout: Layout, column: Int, rows: Int) -> Bool {
  every cell, _ in layout.pieces {
    cell.column != column or cell.row < layout.cavern.rows - rows
  }
}

// How far a column is on its way to the next height, from 0 to 1.
pub fn Floor.progress(self, column: Int) -> F64 {
  lime = @lime_in(column)
  height = height_for(lime)
  next = lime_for_height.get(height + 1) else return 1.0
  F64(lime - lime_for_height[height]) / F64(next - lime_for_height[height])
}

// Whether a drop's fall ends at this cell, in the pool or on a stalagmite.
pub fn Floor.catches(self, layout: Layout, cell: Cell) -> Bool {
  // A stalagmite never swallows a piece, and no drop falls through the floor.
  claim if layout.pieces.has(cell) { not result }
  claim if cell.row >= layout.cavern.rows { result }

  // Nor is one caught in midair, above the tallest stalagmite.
  claim if result { cell.row >= layout.cavern.rows - 4 }

  cell.row >= layout.cavern.rows - @height(layout, cell.column)
}

pub fn Floor.deposit(edit self, layout: Layout, column: Int) {
  // Nothing grows but where the drop landed.
  claim every other: Int {
    other == column or @lime_in(other) == (old self).lime_in(other)
  }

  // Each drop counts where there's room to grow, and none ever wears a stalagmite down.
  claim @has_counted(old self, layout, column, 1)
  claim @has_grown_from(old self, layout)

  if layout.is_growing {
    @put(column, min(@lime_in(column) + 1, most_lime(layout, column)))
  }
}

// Whether a column has gained a lime for each of these drops, as far as it has room to. It gains
// none while growth is switched off.
pub spec fn Floor.has_counted(
  self,
  earlier: Floor,
  layout: Layout,
  column: Int,
  drops: Int,
) -> Bool {
  if drops == 0 or not layout.is_growing {
    @lime_in(column) == earlier.lime_in(column)
  } else {
    @lime_in(column) == min(earlier.lime_in(column) + drops, room_for_lime(layout, column))
  }
}

// A stalagmite stops one drop short of the first row that has a piece.
spec fn room_for_lime(layout: Layout, column: Int) -> Int {
  if not is_clear(layout, column, 1) { return 29 }
  if not is_clear(layout, column, 2) { return 99 }
  if not is_clear(layout, column, 3) { return 299 }
  if is_clear(layout, column, 4) { 800 } else { 799 }
}

pub spec fn Floor.has_grown_from(self, earlier: Floor, layout: Layout) -> Bool {
  every column: Int { @height(layout, column) >= earlier.height(layout, column) }
}

// This returns false if no stalagmite in this column could have that much lime.
pub fn Floor.set(edit self, layout: Layout, column: Int, lime: Int) -> Bool {
  if lime < 0 or lime > most_lime(layout, column) { return false }
  @put(column, lime)
  true
}

pub fn Floor.chip(edit self, column: Int) { _ = @lime.swap_remove(column) }

// Snaps off each stalagmite below any piece that has been set in it.
pub fn Floor.fit(edit self, layout: Layout) {
  // It leaves all that fits under the piece, and the other columns lose no lime at all.
  claim every column: Int { @height(layout, column) == (old self).height(layout, column) }
  claim every column: Int {
    @lime_in(column) == min((old self).lime_in(column), room_for_lime(layout, column))
  }

  for column in @lime.keys() {
    @put(column, min(@lime_in(column), most_lime(layout, column)))
  }
}

// Takes in a change that turned another floor from `from` into `to`.
pub fn Floor.follow(edit self, from: Floor, to: Floor) {
  claim every column: Int { @lime_in(column) == followed(old self, from, to, column) }

  columns = from.lime.keys() + to.lime.keys()
  for index, column in columns {
    invariant every other: Int {
      if columns[..index].has(other) {
        @lime_in(other) == followed(old self, from, to, other)
      } else {
        @lime_in(other) == (old self).lime_in(other)
      }
    }

    (earlier, later) = (from.lime_in(column), to.lime_in(column))
    if later < earlier { @put(column, min(@lime_in(column), later)) }
    if later > earlier { @put(column, max(@lime_in(column), later)) }
  }
}

// A column loses lime only if the change cut it down, and gains only if the change added to it.
spec fn followed(floor: Floor, from: Floor, to: Floor, column: Int) -> Int {
  (own, earlier, later) = (floor.lime_in(column), from.lime_in(column), to.lime_in(column))
  if later < min(own, earlier) or later > max(own, earlier) { later } else { own }
}
