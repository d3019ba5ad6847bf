import ./cave { Cave }
import ./grotto { Grotto }
import ./sketch { sketch }

test "the routes are just the ones that the water takes" {
  layout = sketch(["...^...", "..^.>..", ".<.2.^.", "<..a..^"])
  var running = Grotto(Cave { layout })
  var taken = Set<(Cell, Cell)>()
  for _ in 0..200 {
    _ = running.tick()
    for drop in running.water.falling { _ = taken.add((drop.from, drop.to)) }
  }

  expect Set.of(hops(layout).map(hop => (hop.from, hop.to))) == taken
}
