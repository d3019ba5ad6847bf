import ./helpers { at }
import ./sketch { sketch }

fn after_drops(layout: Layout, count: Int) -> Floor {
  var floor = Floor()
  for _ in 0..count { floor.deposit(layout, 0) }
  floor
}

const with_low_stone = sketch([".", ".", ".", ".", ".", "a"])

test "a stalagmite gains a row at 30, 100, 300 and 800 drops, and then stops" {
  counts = [0, 29, 30, 99, 100, 299, 300, 799, 800, 2000]
  heights = counts.map(count => after_drops(Layout(), count).height(Layout(), 0))
  expect heights == [0, 0, 1, 1, 2, 2, 3, 3, 4, 4]
}

test "progress is measured from the last row that was reached" {
  expect [15, 30, 65, 800].map(count => after_drops(Layout(), count).progress(0))
    == [0.5, 0.0, 0.5, 1.0]
}

test "a stalagmite catches drops at its tip, in its own column" {
  floor = after_drops(Layout(), 100)
  expect floor.catches(Layout(), at(0, 5))
  expect not floor.catches(Layout(), each(at(0, 4), at(1, 6)))
}

test "a stalagmite stops under a piece, and doesn't leap up when that goes" {
  var floor = after_drops(with_low_stone, 500)
  expect floor.height(each(with_low_stone, Layout()), 0) == 1
  floor.deposit(Layout(), 0)
  expect floor.height(Layout(), 0) == 2
}

test "a piece snaps a stalagmite off, and the chisel takes the rest" {
  var floor = after_drops(Layout(), 800)
  floor.fit(with_low_stone)
  expect floor.height(Layout(), 0) == 1
  floor.chip(0)
  expect floor == Floor()
}

test "a busier drip never has the shorter stalagmite" (quiet: u8, more: u8) {
  expect after_drops(Layout(), Int(quiet) + more).height(Layout(), 0)
    >= after_drops(Layout(), quiet).height(Layout(), 0)
}

test "with growth off, a stalagmite gains nothing and still catches drops" {
  var still = Layout(), floor = after_drops(Layout(), 99)
  still.is_growing = false
  floor.deposit(still, each(0, 1))
  expect floor == after_drops(Layout(), 99) and floor.catches(still, at(0, 6))
}

test "a floor that follows a stalagmite's removal is as bare as a new one" {
  var floor = after_drops(Layout(), 40)
  floor.follow(after_drops(Layout(), 30), Floor())
  expect floor == Floor()
}

test "fitting a saved floor drops any entry that it has for a bare column" {
  var floor = Floor { lime: Map.of([0, 1], column => (column, Lime(0))) }
  floor.fit(Layout())
  expect floor == Floor()
}
