// What one tick has to do with the drops that were falling as it began. These are claimed of
// Water.advance, and again of Grotto.tick, which is what the page calls.
import ./cavern { Cell }
import ./floor { Floor }
import ./layout { Layout }
import ./water { Drop, Impact, Strike, Water }

spec fn is_due(drop: Drop) -> Bool { drop.ticks_left <= 1 }

spec fn arrivals(drops: [Drop], cell: Cell) -> Int {
  drops.count(drop => is_due(drop) and drop.to == cell)
}

// No drop hangs in the air. It comes a tick nearer to its cell, and once it's there it starts for
// the next row, unless a cup or the floor has taken it.
pub spec fn every_drop_moves_on(drops: [Drop], after: Water, layout: Layout, floor: Floor) -> Bool {
  every drop in drops {
    if not is_due(drop) {
      any later in after.falling { is_a_tick_on(later, drop) }
    } else if layout.at(drop.to) is not some(:cup(_)) and not floor.catches(layout, drop.to) {
      any later in after.falling { is_leaving(later, drop.to, layout) }
    }
  }
}

spec fn is_a_tick_on(later: Drop, drop: Drop) -> Bool {
  later.from == drop.from
    and later.to == drop.to
    and later.source == drop.source
    and later.ticks_left == drop.ticks_left - 1
}

// A drop takes two ticks to fall a row. Only a ledge sends it sideways, and by one column at most.
pub spec fn is_leaving(drop: Drop, cell: Cell, layout: Layout) -> Bool {
  sway = if layout.at(cell) is some(:ledge(_)) { 1 } else { 0 }
  drop.from == cell
    and drop.ticks_left == 2
    and drop.to.row == cell.row + 1
    and -sway <= drop.to.column - cell.column <= sway
    and (drop.source == :hollow) == (layout.at(cell) is some(:hollow(_)))
}

// A cup counts each drop that reaches it, however many come at once, and tips once for each time
// that they make up its mark. The drops that it pours join those that were already falling from it.
pub spec fn cups_count_each_drop(
  drops: [Drop],
  before: Water,
  after: Water,
  layout: Layout,
  strikes: [Strike],
) -> Bool {
  every cell, piece in layout.pieces {
    if piece is :cup(mark) {
      poured = mark * strikes.count(strike => strike.cell == cell and strike.impact is :tip(_))
      after.level(cell) + poured == before.level(cell) + arrivals(drops, cell)
        and after.falling.count(drop => drop.from == cell)
          == drops.count(drop => not is_due(drop) and drop.from == cell) + poured
    }
  }
}

// A cup starts to pour only as it tips.
pub spec fn only_a_tip_pours(before: Water, after: Water, strikes: [Strike]) -> Bool {
  every cell: Cell {
    if after.is_pouring(cell) and not before.is_pouring(cell) {
      any strike in strikes { strike.cell == cell and strike.impact is :tip(_) }
    }
  }
}

// The drops that are drained are those that land on the floor. It's a range because a stalagmite
// can gain a row partway through a tick, and catch a later drop there.
pub spec fn only_the_floor_drains(
  drops: [Drop],
  drained: Int,
  layout: Layout,
  floor_before: Floor,
  floor_after: Floor,
) -> Bool {
  caught_by(floor_before, drops, layout) <= drained <= caught_by(floor_after, drops, layout)
}

spec fn caught_by(floor: Floor, drops: [Drop], layout: Layout) -> Int {
  drops.count(drop => is_due(drop) and floor.catches(layout, drop.to))
}

// The floor is struck only where a drop lands, and each strike goes into that column's stalagmite.
pub spec fn stalagmites_count_each_drop(
  drops: [Drop],
  before: Floor,
  after: Floor,
  layout: Layout,
  strikes: [Strike],
) -> Bool {
  (every strike in strikes { arrivals(drops, strike.cell) > 0 }) and every column: Int {
    landed = strikes.count(
      strike => strike.cell.column == column and strike.impact is :pool | :stalagmite(_)
    )
    after.has_counted(before, layout, column, landed)
  }
}

// Each drop strikes the piece that it lands on, once, unless it's seeping from one hollow into the
// next. Each that's drained strikes the floor.
pub spec fn every_landing_strikes(
  drops: [Drop],
  drained: Int,
  layout: Layout,
  strikes: [Strike],
) -> Bool {
  strikes.count(strike => strike.impact is :pool | :stalagmite(_)) == drained
    and every cell, piece in layout.pieces {
      strikes.count(strike => strike.cell == cell) == drops.count(
        drop => is_due(drop)
          and drop.to == cell
          and not (piece is :hollow(_) and drop.source == :hollow)
      )
    }
}

// Only a hollow rings, only a cup tips, and a tip pours the cup's mark.
pub spec fn suits_its_cell(impact: Impact, cell: Cell, layout: Layout) -> Bool {
  match impact {
    :ring => layout.at(cell) is some(:hollow(_))
    :ledge => layout.at(cell) is some(:ledge(_))
    :fill(level) => layout.at(cell) is some(:cup(mark)) and 0 < level < mark
    :tip(poured) => layout.at(cell) is some(:cup(mark)) and poured == mark
    :pool | :stalagmite(_) => layout.at(cell) is none
    :crumble => false
  }
}
