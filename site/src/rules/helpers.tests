import random
import ./cave { Cave }
import ./cavern { Cell }
import ./layout { Layout, Leak }
import ./sketch { sketch }
import ./water { Strike }

pub fn at(column: Int, row: Int) -> Cell { Cell { column, row } }

// Counts this many drops on a piece, without running any water.
pub fn drip_on(edit cave: Cave, cell: Cell, drops: Int) {
  _ = cave.spires.grow(cave.layout, List.filled(drops, Strike { cell, impact: :ring }))
}

pub fn count_at(cave: Cave, cell: Cell) -> Int { cave.spires.count(cave.layout, cell) }

// About half of its cells are empty, so that there's room for stalagmites.
pub fn scattered(seed: u32, leak: Leak) -> Layout {
  symbols = ".........^^^<>25aa"
  var dice = random.new(seed)
  var picture = ""
  for _ in 0..7 {
    for _ in 0..7 { picture.push(symbols[dice.below(symbols.size)]) }
    picture.push('\n')
  }

  sketch(picture.lines(), leak: leak)
}
