import ./cavern { Cell }
import ./grotto { Cave }
import ./water { Strike }

pub fn at(column: Int, row: Int) -> Cell { Cell { column, row } }

// Counts this many drops on a piece, without running any water.
pub fn drip_on(edit cave: Cave, cell: Cell, drops: Int) {
  _ = cave.spires.grow(cave.layout, List.filled(drops, Strike { cell, impact: :ring }))
}

pub fn count_at(cave: Cave, cell: Cell) -> Int { cave.spires.count(cave.layout, cell) }
