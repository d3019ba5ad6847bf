// A held cave's water is saved as its tune, and plays on from there.
import json
import ./cave { Cave }
import ./cavern { Cavern }
import ./grotto { Grotto, Tune }
import ./helpers { scattered }
import ./layout { Leak }
import ./sketch { sketch }

fn reloaded(grotto: Grotto) -> Grotto {
  Grotto.resume(grotto.cave, json.decode<Tune>(json.encode(grotto.tune())))
}

test "a held cave that's saved after any change plays on, strike for strike" (
  changes: List<(u32, Leak, Cavern, u8)>,
) {
  var grotto = Grotto(Cave {})
  for (seed, leak, cavern, ticks) in changes {
    var cave = Cave { ..grotto.cave, layout: scattered(seed, leak) }
    cave.layout.resize(cavern)
    cave.layout.is_growing = false
    grotto.rebuild(cave)
    var again = reloaded(grotto)
    expect again.water.drained == 0
    for _ in 0..ticks { expect again.tick() == grotto.tick() }
    expect reloaded(grotto).water.falling == grotto.water.falling
  }
}

test "the longest run of a cup is saved, and so is a drop off a ledge that's now in the rock" {
  var layout = sketch(
    each(["8"], ["....>....", ".....>...", "......>..", ".......>.", "........<"]),
    cavern: :chamber,
  )
  layout.is_growing = false
  var grotto = Grotto(Cave { layout })
  for _ in 0..80 {
    _ = grotto.tick()
    var shrunk = copy grotto, bare = Cave {}
    bare.layout.is_growing = false
    shrunk.rebuild(bare)
    for saved in [grotto, shrunk] {
      expect reloaded(saved).tune().water.falling == saved.water.falling
    }
  }
}
