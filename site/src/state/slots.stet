// The five slots of the browser's storage that hold the player's own cave.
import storage
import ../rules/cave { Cave }
import ../rules/floor { Floor }
import ../rules/grotto { Grotto, Tune }
import ../rules/layout { Layout }
import ../rules/saves { Save, Stamp }
import ../rules/spires { Spires }

// `on.outside_change` runs when another tab has saved any part but the tune.
pub helper cave_slots(on.outside_change) {
  // These are saved apart. Every open tab saves its growth as it runs, and that mustn't overwrite
  // what was built in another.
  live layout = storage.slot("layout", Layout(), on.outside_change: on.outside_change())

  live floor =
    storage.slot("floor", Floor(), shows_notice: false, on.outside_change: on.outside_change())

  live spires =
    storage.slot("spires", Spires(), shows_notice: false, on.outside_change: on.outside_change())

  live stamp =
    storage.slot("stamp", Stamp {}, shows_notice: false, on.outside_change: on.outside_change())

  // Each tab runs its own water. Only the one that changes the cave saves it, and only a load reads
  // it.
  live tune = storage.slot("tune", Tune {})

  // The grotto that the page opens with.
  pub fn load() -> Grotto {
    var cave = latest().cave

    // The slot refuses a count that's out of range, and this refuses one that has no piece to stand
    // on.
    if not cave.spires.fits(cave.layout) { cave.spires = Spires() }
    Grotto.resume(cave, @tune.value)
  }

  pub fn latest() -> Save {
    cave = Cave { layout: @layout.value, floor: @floor.value, spires: @spires.value }
    Save { cave, stamp: @stamp.value }
  }

  // A tab that wakes hears of the parts in any order, and may act before it has heard of any, so
  // this reads them all.
  pub fn read_again() {
    @stamp.read_again()
    @layout.read_again()
    @floor.read_again()
    @spires.read_again()
  }

  pub fn write_whole(grotto: Grotto, next: Stamp) {
    @layout.set(grotto.cave.layout)
    if not grotto.cave.layout.is_growing { @tune.set(grotto.tune()) }
    write_growth(grotto.cave, next)
  }

  // The stamp goes last, to end the save.
  pub fn write_growth(cave: Cave, next: Stamp) {
    @floor.set(cave.floor)
    @spires.set(cave.spires)
    @stamp.set(next)
  }
}
