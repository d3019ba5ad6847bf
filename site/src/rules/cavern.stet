// The space that the cave is built in.
import json { Json }

// The leak is above column 0, and row 0 is just under the roof. So a cavern can grow on both sides
// and downward without moving anything that's in it.
pub data Cell { column: Int, row: Int }
Cell is Json

pub fn Cell.above(self) -> Cell { Cell { column: @column, row: @row - 1 } }

pub fn Cell.below(self) -> Cell { Cell { column: @column, row: @row + 1 } }

// Cells touch if they share a side. A corner isn't enough.
pub fn Cell.touches(self, other: Cell) -> Bool {
  spec is_beside =
    @row == other.row and (@column == other.column + 1 or @column == other.column - 1)
  spec is_stacked = @column == other.column and (@row == other.row + 1 or @row == other.row - 1)
  claim result == (is_beside or is_stacked)

  (@column - other.column).abs() + (@row - other.row).abs() == 1
}

// `reach` is the number of columns on each side of the leak's.
pub table Cavern | title: Str  | reach: Int | rows: Int | echo_ms: Int {
  nook           | "Nook"      | 3          | 7         | 1600
  chamber        | "Chamber"   | 4          | 8         | 2600
  gallery        | "Gallery"   | 5          | 9         | 4000
  hall           | "Hall"      | 6          | 10        | 5800
  cathedral      | "Cathedral" | 7          | 11        | 8000
}

Cavern is Json

// A larger cavern gives a longer echo.
claim every small: Cavern {
  every large: Cavern {
    if small.area() < large.area() { small.echo_ms < large.echo_ms }
  }
}

pub fn Cavern.columns(self) -> Int { 2 * @reach + 1 }

fn Cavern.area(self) -> Int { @columns() * @rows }

pub fn Cavern.has(self, cell: Cell) -> Bool {
  // The rock is all that's beyond a wall, above the roof or below the floor.
  spec is_in_wall = cell.column < -@reach or cell.column > @reach
  claim result != (is_in_wall or cell.row < 0 or cell.row >= @rows)

  -@reach <= cell.column <= @reach and 0 <= cell.row < @rows
}

pub fn Cavern.larger(self) -> Cavern? {
  claim if result is some(next) { next.area() > @area() } else { self == :cathedral }

  Cavern.all.get(Int(self) + 1)
}

pub fn Cavern.smaller(self) -> Cavern? {
  claim if result is some(next) { next.area() < @area() } else { self == :nook }

  Cavern.all.get(Int(self) - 1)
}
