// The space that the cave is built in.
import json { Json }

// The leak is above column 0, and row 0 is just under the roof. So a cavern can grow on both sides
// and downward without moving anything that's in it.
pub data Cell { column: Int, row: Int }
Cell is Json

pub fn Cell.below(self) -> Cell { Cell { column: @column, row: @row + 1 } }

// Cells touch if they share a side. A corner isn't enough.
pub fn Cell.touches(self, other: Cell) -> Bool {
  (@column - other.column).abs() + (@row - other.row).abs() == 1
}

// `reach` is the number of columns on each side of the leak's.
pub table Cavern | title: Str  | reach: Int | rows: Int | echo_ms: Int {
  nook           | "Nook"      | 3          | 7         | 1600
  chamber        | "Chamber"   | 4          | 8         | 2600
  gallery        | "Gallery"   | 5          | 9         | 4000
  hall           | "Hall"      | 6          | 10        | 5800
  cathedral      | "Cathedral" | 7          | 11        | 8000
}

Cavern is Json

// A larger cavern gives a longer echo.
claim every small: Cavern {
  every large: Cavern {
    if small.area() < large.area() { small.echo_ms < large.echo_ms }
  }
}

pub fn Cavern.columns(self) -> Int { 2 * @reach + 1 }

fn Cavern.area(self) -> Int { @columns() * @rows }

pub fn Cavern.has(self, cell: Cell) -> Bool {
  -@reach <= cell.column <= @reach and 0 <= cell.row < @rows
}

pub fn Cavern.larger(self) -> Cavern? {
  claim if result is some(next) { next.area() > @area() } else { self == :cathedral }

  Cavern.all.get(Int(self) + 1)
}

pub fn Cavern.smaller(self) -> Cavern? {
  claim if result is some(next) { next.area() < @area() } else { self == :nook }

  Cavern.all.get(Int(self) - 1)
}
