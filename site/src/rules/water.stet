// Where each drop is, and what happens when it lands on something.
import json { Json }
import ./cavern { Cavern, Cell }
import ./floor { Floor, Height }
import ./landing
import ./layout { Layout, Mark, Slope }
import ./spires { Spires }

// Everything happens on a tick, which is what keeps the drips in time with each other.
pub const ticks_per_row = 2

// What a drop has just left. A `spill` is from a cup that lost its water without tipping.
pub type Source = leak | air | ledge | cup | spill | hollow
Source is Json

// A drop that's falling from one cell to another, in the row below.
pub data Drop { from: Cell, to: Cell, source: Source, ticks_left: Int = ticks_per_row }
Drop is Json

// A `crumble` is a spire's, and comes as well as the strike of the drop that brought it down.
pub type Impact =
  | ledge
  | fill(level: Int)
  | tip(poured: Int)
  | ring
  | pool
  | stalagmite(Height)
  | crumble

pub data Strike { cell: Cell, impact: Impact }

pub type Water {
  pub readonly falling: List<Drop>,
  pub readonly drained: Int = 0,
  levels: Map<Cell, Size>,
  // Each cell where the last drop to leave a ledge went to the left, so a two-way ledge there sends
  // its next to the right. That includes a left ledge's cell, and one whose ledge has since gone.
  leaning_right: Set<Cell>,
}

// The count of drained drops starts again at each load.
pub Water is Json { skip drained }

pub fn Water.new() -> Water {
  Water { falling: [], drained: 0, levels: Map(), leaning_right: Set() }
}

pub fn Water.level(self, cell: Cell) -> Int { @levels.get(cell) else 0 }

pub fn Water.held(self) -> Int {
  // The three figures that the page shows account for every drop.
  claim @falling.size + result + @drained == @total()

  @levels.values().sum()
}

pub fn Water.is_pouring(self, cup: Cell) -> Bool {
  @falling.any(drop => drop.source == :cup and drop.from == cup)
}

pub fn Water.leans_right(self, cell: Cell) -> Bool { @leaning_right.has(cell) }

pub spec fn Water.total(self) -> Int { @falling.size + @levels.values().sum() + @drained }

// Water is held only in cups, and each holds fewer drops than its mark.
pub spec fn Water.fits(self, layout: Layout) -> Bool {
  every cell, level in @levels { layout.at(cell) is some(:cup(mark)) and level < mark }
}

// A drop is in the open if it's on its way to a cell of the cavern, or to the pool just below them.
pub spec fn Drop.is_in(self, cavern: Cavern) -> Bool {
  -cavern.reach <= @to.column <= cavern.reach and @to.row <= cavern.rows
}

pub spec fn Water.is_in(self, cavern: Cavern) -> Bool {
  every drop in @falling { drop.is_in(cavern) }
}

// Whether water that was saved could have been running in this layout.
pub fn Water.is_possible_in(self, layout: Layout) -> Bool {
  claim if result { @fits(layout) and @is_in(layout.cavern) }

  @levels.all((cell, level) => can_hold(layout, cell, level))
    and @falling.all(drop => drop.is_possible_in(layout.cavern))
}

fn Drop.is_possible_in(self, cavern: Cavern) -> Bool {
  // No drop waits longer than the last in the run of a cup marked 8.
  1 <= @ticks_left <= ticks_per_row + 7
    and -cavern.reach <= @to.column <= cavern.reach
    and 0 <= @to.row <= cavern.rows
    and @to.column - 1 <= @from.column <= @to.column + 1
    and @from.row == @to.row - 1
}

pub fn Water.drip(edit self) { @fall(Cell { column: 0, row: -1 }, :leak) }

fn Water.fall(edit self, from: Cell, source: Source) {
  @falling.push(Drop { from, to: from.below(), source })
}

// This is done for all the drops before any lands, so those that land together meet one height.
pub fn Water.meet_spires(edit self, layout: Layout, spires: Spires) {
  @falling = @falling.map(drop => spires.meet(layout, drop))
}

// Moves every drop on by a tick, and returns what they struck.
pub fn Water.advance(edit self, layout: Layout, edit floor: Floor) -> List<Strike> {
  proved require @fits(layout)
  claim @fits(layout) and @total() == old @total()
  claim if (old self).is_in(layout.cavern) { @is_in(layout.cavern) }
  claim landing.every_drop_moves_on(old @falling, self, layout, floor)
  claim landing.cups_count_each_drop(old @falling, old self, self, layout, result)
  claim landing.only_a_tip_pours(old self, self, result)
  claim landing.only_the_floor_drains(
    old @falling,
    @drained - old @drained,
    layout,
    old floor,
    floor,
  )
  claim landing.every_landing_strikes(old @falling, @drained - old @drained, layout, result)
  claim every strike in result { landing.suits_its_cell(strike.impact, strike.cell, layout) }
  claim landing.stalagmites_count_each_drop(old @falling, old floor, floor, layout, result)
  claim floor.has_grown_from(old floor, layout)
  claim if not layout.is_growing { identical(floor, old floor) }

  var strikes = List<Strike>()
  drops = replace(edit @falling, [])
  for index, drop in drops {
    invariant @fits(layout) and @total() + drops.size - index == old @total()
    invariant floor.has_grown_from(old floor, layout)
    invariant landing.every_drop_moves_on(drops[..index], self, layout, floor)
    invariant landing.cups_count_each_drop(drops[..index], old self, self, layout, strikes)
    invariant landing.stalagmites_count_each_drop(drops[..index], old floor, floor, layout, strikes)
    invariant landing.only_a_tip_pours(old self, self, strikes)
    invariant landing.only_the_floor_drains(
      drops[..index],
      @drained - old @drained,
      layout,
      old floor,
      floor,
    )
    invariant landing.every_landing_strikes(
      drops[..index],
      @drained - old @drained,
      layout,
      strikes,
    )

    if drop.ticks_left > 1 {
      @falling.push(Drop { ..drop, ticks_left: drop.ticks_left - 1 })
    } else if @land(drop, layout, edit floor) is some(impact) {
      strikes.push(Strike { cell: drop.to, impact })
    }
  }

  strikes
}

// Takes in a drop that has reached its cell. This returns none if it passes in silence.
fn Water.land(edit self, drop: Drop, layout: Layout, edit floor: Floor) -> Impact? {
  proved require @fits(layout)
  claim @fits(layout) and @total() == old @total() + 1
  claim if (old self).is_in(layout.cavern) and drop.is_in(layout.cavern) { @is_in(layout.cavern) }

  // A cup tips on exactly the drop that brings it to its mark, and then pours all that it held.
  spec count = (old self).level(drop.to) + 1
  claim if layout.at(drop.to) is some(:cup(mark)) {
    if count == mark {
      result == :tip(mark) and @level(drop.to) == 0 and @falling.size == old @falling.size + mark
    } else {
      result is some(:fill(_)) and @level(drop.to) == count and @falling == old @falling
    }
  }

  claim every other: Cell { other == drop.to or @level(other) == (old self).level(other) }

  // A ledge sheds to its own side, or to each by turns. The wall sends a drop straight down.
  claim if layout.at(drop.to) is some(:ledge(slope)) {
    goes_right = slope == :right or (slope == :both and (old self).leans_right(drop.to))
    beside = drop.to.column + (if goes_right { 1 } else { -1 })
    is_open = -layout.cavern.reach <= beside <= layout.cavern.reach
    @falling.last() is some(shed)
      and shed.to.column == (if is_open { beside } else { drop.to.column })
      and (slope != :both or @leans_right(drop.to) != goes_right)
  }

  claim every other: Cell {
    other == drop.to or @leans_right(other) == (old self).leans_right(other)
  }

  // No drop is counted as drained until it reaches the pool or a stalagmite.
  claim @drained == old @drained + (if (old floor).catches(layout, drop.to) { 1 } else { 0 })
  claim floor.has_grown_from(old floor, layout)
  claim if result is some(impact) { landing.suits_its_cell(impact, drop.to, layout) }

  cell = drop.to
  match layout.at(cell) {
    some(:cup(mark)) => @fill(cell, mark)
    some(:ledge(slope)) => @shed(cell, slope, layout.cavern)
    some(:hollow(_)) => {
      // A drop rings a body as it enters, and then seeps through the rest of it.
      @fall(cell, :hollow)
      if drop.source == :hollow { none } else { :ring }
    }
    none if floor.catches(layout, cell) => @drain(cell.column, layout, edit floor)
    none => {
      @fall(cell, :air)
      none
    }
  }
}

fn Water.fill(edit self, cell: Cell, mark: Mark) -> Impact {
  level = @level(cell) + 1
  if level < mark {
    @levels[cell] = level
    return :fill(level)
  }

  @levels[cell] = 0
  @falling.append(stream_from(cell, level, :cup))
  :tip(level)
}

// A cup's drops fall a tick apart, so they play a quick run on whatever is below.
fn stream_from(cup: Cell, count: Int, source: Source) -> List<Drop> {
  List.filled_by(count, place => Drop {
    from: cup,
    to: cup.below(),
    source,
    ticks_left: ticks_per_row + place,
  })
}

fn Water.shed(edit self, cell: Cell, slope: Slope, cavern: Cavern) -> Impact {
  goes_right = match slope {
    :left => false
    :right => true
    :both => @leans_right(cell)
  }

  if goes_right { _ = @leaning_right.swap_remove(cell) } else { _ = @leaning_right.add(cell) }
  @falling.push(Drop { from: cell, to: off_ledge(cell, goes_right, cavern), source: :ledge })
  :ledge
}

// A drop that's thrown against the wall comes back under its ledge.
pub fn off_ledge(ledge: Cell, goes_right: Bool, cavern: Cavern) -> Cell {
  column = ledge.column + (if goes_right { 1 } else { -1 })
  Cell { column: column.clamp(-cavern.reach, cavern.reach), row: ledge.row + 1 }
}

fn Water.drain(edit self, column: Int, layout: Layout, edit floor: Floor) -> Impact {
  height = floor.height(layout, column)
  floor.deposit(layout, column)
  @drained += 1
  if height == 0 { :pool } else { :stalagmite(height) }
}

// After a change to the layout, a cup spills if it has gone, or is now marked too low for what it
// holds. A drop drains away if the cavern has closed over it.
pub fn Water.settle(edit self, layout: Layout) {
  claim @fits(layout) and @total() == old @total()
  claim @is_in(layout.cavern)
  claim cups_keep_their_water(old self, self, layout)
  claim drops_fall_on(old self, self, layout.cavern)
  claim only_the_rock_drains(old self, self, layout.cavern)
  claim landing.only_a_tip_pours(old self, self, [])

  spec before = old self
  cups = @levels.keys()
  for index, cell in cups {
    invariant @total() == old @total()
    invariant landing.only_a_tip_pours(before, self, [])
    invariant every cup: Cell {
      has_spilled = cups[..index].has(cup) and not can_hold(layout, cup, before.level(cup))
      if has_spilled { not @levels.has(cup) } else { @levels.get(cup) == before.levels.get(cup) }
    }

    invariant before.falling.size <= @falling.size
      and @falling[..before.falling.size] == before.falling
    invariant @buried_drops(layout.cavern)
      == before.buried_drops(layout.cavern) + before.buried_in(cups[..index], layout.cavern)

    if not can_hold(layout, cell, @level(cell)) {
      @falling.append(stream_from(cell, @level(cell), :spill))
      _ = @levels.swap_remove(cell)
    }
  }

  spec spilled = @falling[before.falling.size..]
  prove @falling == before.falling + spilled
  proof filter_join(before.falling, spilled, drop => drop.is_in(layout.cavern))
  spec buried = @buried_drops(layout.cavern)
  prove @falling.count(drop => drop.is_in(layout.cavern)) + buried == @falling.size
  count = @falling.size
  @falling.retain(
    drop => drop.to.column.abs() <= layout.cavern.reach and drop.to.row <= layout.cavern.rows
  )
  prove count - @falling.size == buried
  @drained += count - @falling.size
}

fn can_hold(layout: Layout, cell: Cell, level: Int) -> Bool {
  layout.at(cell) is some(:cup(mark)) and level < mark
}

// A cup that can still hold its water keeps every drop of it, and no other cell holds any.
pub spec fn cups_keep_their_water(before: Water, after: Water, layout: Layout) -> Bool {
  every cell: Cell {
    if layout.at(cell) is some(:cup(mark)) and before.level(cell) < mark {
      after.level(cell) == before.level(cell)
    } else {
      after.level(cell) == 0
    }
  }
}

// The drops that are still in the open are just as they were, ahead of any that have been spilled.
pub spec fn drops_fall_on(before: Water, after: Water, cavern: Cavern) -> Bool {
  kept = before.falling.filter(drop => drop.is_in(cavern))
  kept.size <= after.falling.size and after.falling[..kept.size] == kept
}

// What's drained is just the water that's now in the rock, whether it was falling or in a cup.
pub spec fn only_the_rock_drains(before: Water, after: Water, cavern: Cavern) -> Bool {
  buried = before.buried_drops(cavern) + before.buried_in(before.levels.keys(), cavern)
  after.drained == before.drained + buried
}

spec fn Water.buried_drops(self, cavern: Cavern) -> Int {
  @falling.count(drop => not drop.is_in(cavern))
}

spec fn Water.buried_in(self, cups: [Cell], cavern: Cavern) -> Int {
  cups.sum(cup => if -cavern.reach <= cup.column <= cavern.reach and cup.row < cavern.rows {
    0
  } else {
    @level(cup)
  })
}
