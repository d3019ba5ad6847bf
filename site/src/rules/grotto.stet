// A cave with its water running.
import json { Json }
import ./cave { Cave }
import ./cavern { Cell }
import ./landing
import ./layout { Layout }
import ./water { Strike, Water, cups_keep_their_water, drops_fall_on, only_the_rock_drains }

// All that decides what a held cave plays, besides its stone. `beat` is how far the leak is between
// two drips, in ticks.
pub data Tune { water: Water = Water(), beat: Int = 0 }
Tune is Json

pub type Grotto {
  pub readonly cave: Cave,
  pub readonly water: Water,
  pub readonly leaked: Int,
  pub readonly ticks: Int,
}
  // Every drop is falling, held in a cup or counted as drained.
  claim @leaked == @water.total()
  // No cup is ever left holding as many drops as its mark.
  claim @water.fits(@cave.layout)
  // No drop falls through a wall or the floor.
  claim @water.is_in(@cave.layout.cavern)
  // No count is kept for a piece that has gone or been covered, so none can come back by itself.
  claim @cave.spires.fits(@cave.layout)

pub fn Grotto.new(take cave: Cave) -> Grotto {
  Grotto { cave: cave.fitted(), water: Water(), leaked: 0, ticks: 0 }
}

pub fn Grotto.tune(self) -> Tune {
  Tune { water: @water, beat: @ticks % @cave.layout.leak.ticks_apart }
}

// A held cave goes on from its tune. A growing one starts dry, as does one that the tune can't be
// from.
pub fn Grotto.resume(cave: Cave, tune: Tune) -> Grotto {
  claim identical(result.cave, Grotto(cave).cave)
  claim if not cave.layout.is_growing and tune.is_possible_in(cave.layout) {
    identical(result.tune(), tune)
  } else {
    identical(result, Grotto(cave))
  }

  dry = Grotto(cave)
  if cave.layout.is_growing or not tune.is_possible_in(cave.layout) { return dry }
  Tune { water, beat } = tune
  Grotto { ..dry, water, leaked: water.falling.size + water.held() + water.drained, ticks: beat }
}

fn Tune.is_possible_in(self, layout: Layout) -> Bool {
  0 <= @beat < layout.leak.ticks_apart and @water.is_possible_in(layout)
}

pub fn Grotto.tick(edit self) -> List<Strike> {
  spec built = old @cave.layout

  // Every drop meets the spires as they were before the tick.
  spec drops = (old @water.falling).map(drop => (old @cave.spires).meet(built, drop))
  spec landings = result.filter(strike => strike.impact != :crumble)
  spec crumbles = result.filter(strike => strike.impact == :crumble)
  claim landing.every_drop_moves_on(drops, @water, built, @cave.floor)
  claim landing.cups_count_each_drop(drops, old @water, @water, built, landings)
  claim landing.only_the_floor_drains(
    drops,
    @water.drained - old @water.drained,
    built,
    old @cave.floor,
    @cave.floor,
  )
  claim landing.every_landing_strikes(drops, @water.drained - old @water.drained, built, landings)
  claim every strike in landings { landing.suits_its_cell(strike.impact, strike.cell, built) }
  claim landing.stalagmites_count_each_drop(drops, old @cave.floor, @cave.floor, built, landings)
  claim landing.only_a_tip_pours(old @water, @water, landings)
  claim @cave.spires.has_counted(old @cave.spires, built, landings, crumbles)

  // With growth switched off, no drop changes any stalagmite.
  claim if not built.is_growing { identical(@cave, old @cave) }

  // Time passes, the leak drips on its beat, and the water never takes away any stone.
  claim @ticks == old @ticks + 1
  claim @leaked == old @leaked + (if old @ticks % built.leak.ticks_apart == 0 { 1 } else { 0 })
  claim identical(@cave.layout, built) and @cave.floor.has_grown_from(old @cave.floor, built)

  @water.meet_spires(@cave.layout, @cave.spires)
  strikes = @water.advance(@cave.layout, edit @cave.floor)
  crumbled = @cave.spires.grow(@cave.layout, strikes)
  if @ticks % @cave.layout.leak.ticks_apart == 0 {
    @water.drip()
    @leaked += 1
  }

  @ticks += 1
  proof filter_join(strikes, crumbled, strike => strike.impact != :crumble)
  proof filter_join(strikes, crumbled, strike => strike.impact == :crumble)
  prove every strike in strikes { strike.impact != :crumble }
  prove (strikes + crumbled).filter(strike => strike.impact != :crumble) == strikes
  prove (strikes + crumbled).filter(strike => strike.impact == :crumble) == crumbled
  strikes + crumbled
}

// Changes the cave while its water goes on running.
pub fn Grotto.rebuild(edit self, take cave: Cave) {
  spec built = old cave.layout
  claim @leaked == old @leaked and @ticks == old @ticks and identical(@cave.layout, built)
  claim cups_keep_their_water(old @water, @water, built)
  claim drops_fall_on(old @water, @water, built.cavern)
  claim only_the_rock_drains(old @water, @water, built.cavern)

  // So building never costs a drop unless the cavern shrinks, or upsets a cup that it didn't touch.
  claim if Int(built.cavern) >= Int(old @cave.layout.cavern) {
    @water.drained == old @water.drained
  }

  claim every cell, piece in old @cave.layout.pieces {
    if built.at(cell) == piece { @water.level(cell) == (old @water).level(cell) }
  }

  // No stalagmite is snapped off any lower than it has to be.
  claim every column: Int {
    @cave.floor.height(built, column) == (old cave.floor).height(built, column)
  }

  claim every cell: Cell {
    @cave.spires.count(built, cell) == (old cave.spires).count(built, cell)
  }

  // Only a drop can tip a cup.
  claim every cell: Cell {
    if @water.is_pouring(cell) { (old @water).is_pouring(cell) }
  }

  @cave = cave.fitted()
  @water.settle(@cave.layout)
}
