// Compares the water with a slow model, and with the same cave when it has no stalagmites.
import ./cave { Cave }
import ./grotto { Grotto }
import ./helpers { at, scattered }
import ./layout { Leak }

// `depth` is in half rows below the top of row 0, and a drop falls one on each tick.
data ModelDrop { column: Int, depth: Int, last_row: Int, has_rung: Bool = false, delay: Int = 0 }

data Model {
  drops: List<ModelDrop> = [],
  arrivals: Map<Cell, Int> = Map(),
  counts: Map<Cell, Int> = Map(),
}

// The piece whose top, or whose stalagmite's tip, this drop has come to.
fn Model.reached_by(self, drop: ModelDrop, layout: Layout) -> Cell? {
  for row in drop.last_row + 1..7 {
    cell = at(drop.column, row)
    if not layout.pieces.has(cell) { continue }
    half_rows = min((@counts.get(cell) else 0) / 60, 2)
    return if drop.depth >= 2 * row - half_rows { cell } else { none }
  }

  none
}

// Returns the cells of the pieces that are struck.
fn Model.tick(edit self, layout: Layout, tick: Int) -> List<Cell> {
  var landings = List<(ModelDrop, Cell)>(), struck = List<Cell>()
  for drop in replace(edit @drops, []) {
    lower = ModelDrop { ..drop, depth: drop.depth + 1 }
    if drop.delay > 0 {
      @drops.push(ModelDrop { ..drop, delay: drop.delay - 1 })
    } else if @reached_by(lower, layout) is some(cell) {
      landings.push((lower, cell))
    } else if lower.depth < 14 {
      @drops.push(lower)
    }
  }

  for (drop, cell) in landings {
    if @land(drop, cell, layout) { struck.push(cell) }
  }

  if tick % layout.leak.ticks_apart == 0 {
    @drops.push(ModelDrop { column: 0, depth: -2, last_row: -1 })
  }

  struck
}

// Returns false if the drop only seeps through.
fn Model.land(edit self, drop: ModelDrop, cell: Cell, layout: Layout) -> Bool {
  onward = ModelDrop { column: cell.column, depth: 2 * cell.row, last_row: cell.row }
  number = (@arrivals.get(cell) else 0) + 1
  @arrivals[cell] = number
  match layout.at(cell) else panic("a drop lands on a piece") {
    :cup(mark) => if number % mark == 0 {
      for delay in 0..mark { @drops.push(ModelDrop { ..onward, delay }) }
    }
    :ledge(slope) => {
      side = if slope == :right or (slope == :both and number % 2 == 0) { 1 } else { -1 }
      @drops.push(ModelDrop { ..onward, column: (cell.column + side).clamp(-3, 3) })
      @count_drop(cell, layout, 170)
    }
    :hollow(_) => {
      @drops.push(ModelDrop { ..onward, has_rung: true })
      if drop.has_rung and drop.last_row == cell.row - 1 { return false }
      @count_drop(cell, layout, 230)
    }
  }

  true
}

fn Model.count_drop(edit self, cell: Cell, layout: Layout, last: Int) {
  if layout.is_growing and cell.row > 0 and not layout.pieces.has(at(cell.column, cell.row - 1)) {
    @counts[cell] = ((@counts.get(cell) else 0) + 1) % last
  }
}

fn in_order(cells: [Cell]) -> List<Cell> { cells.sorted_by(cell => (cell.row, cell.column)) }

fn is_on_a_piece(strike: Strike) -> Bool { strike.impact is :ring | :ledge | :fill(_) | :tip(_) }

test "each piece is struck on the same ticks as in a slow model" (seed: u32, leak: Leak) {
  layout = scattered(seed, leak)
  var grotto = Grotto(Cave { layout }), model = Model {}
  for tick in 0..2400 {
    struck = grotto.tick().filter(is_on_a_piece).map(strike => strike.cell)
    expect in_order(struck) == in_order(model.tick(layout, tick))
  }

  for cell, _ in layout.pieces {
    expect grotto.cave.spires.count(layout, cell) == (model.counts.get(cell) else 0)
  }
}

// What each piece does, in order, and on which tick. With a ledge's strike is its drop's next
// column. Now and then, all the stalagmites are knocked off or put back, as the drops fall.
fn doings(layout: Layout, ticks: Int) -> Map<Cell, List<(Int, Impact, Int?)>> {
  var grotto = Grotto(Cave { layout }), put_by = Spires()
  var done = Map<Cell, List<(Int, Impact, Int?)>>()
  for tick in 0..ticks {
    if tick > 1000 and tick % 7 == 0 {
      var cave = copy grotto.cave
      put_by = replace(edit cave.spires, put_by)
      grotto.rebuild(cave)
    }

    strikes = grotto.tick().filter(is_on_a_piece)
    var shed = grotto.water.falling.filter(drop => drop.source == :ledge and drop.ticks_left == 2)
    for strike in strikes {
      column: Int? = if strike.impact == :ledge { shed.remove(0).to.column } else { none }
      done.get_or_insert(strike.cell, []).push((tick, strike.impact, column))
    }
  }

  done
}

test "stalagmites change when each piece is struck, and nothing else" (seed: u32) {
  var layout = scattered(seed, :trickle)
  grown = doings(layout, 1500)
  layout.is_growing = false
  for cell, bare in doings(layout, 1500) {
    for index, (on_time, impact, column) in bare {
      (tick, grown_impact, grown_column) = grown[cell][index]
      expect grown_impact == impact and grown_column == column
      expect on_time - 2 * cell.row <= tick <= on_time
    }
  }
}
