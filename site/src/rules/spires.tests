import ./grotto { Cave, Grotto }
import ./helpers { at }
import ./sketch { sketch }

fn rings(cell: Cell, count: Int) -> List<Strike> {
  List.filled(count, Strike { cell, impact: :ring })
}

test "a ledge crumbles on its 170th drop and a stone on its 230th, and each starts again" {
  (symbol, last) = each(("^", 170), ("d", 230))
  layout = sketch([".", symbol])
  var spires = Spires()
  for drop in 1..=2 * last + 1 {
    crumbled = spires.grow(layout, rings(at(0, 1), 1))
    expect crumbled.size == (if drop % last == 0 { 1 } else { 0 })
    expect spires.count(layout, at(0, 1)) == drop % last
  }
}

test "drops that land together all count, even past the one that crumbles it" {
  layout = sketch([".", "d"])
  var spires = Spires()
  expect spires.grow(layout, rings(at(0, 1), 229)) == []
  expect spires.grow(layout, rings(at(0, 1), 3)) == [Strike { cell: at(0, 1), impact: :crumble }]
  expect spires.count(layout, at(0, 1)) == 2
}

// The counts at these cells, once twelve drops have gone by.
fn counts_in(lines: [Str], cells: [Cell]) -> List<Int> {
  var grotto = Grotto(Cave { layout: sketch(lines, leak: :seep) })
  for _ in 0..240 { _ = grotto.tick() }
  cells.map(cell => grotto.cave.spires.count(grotto.cave.layout, cell))
}

test "the top row, a cup and a piece under another count nothing" {
  expect counts_in(["a", ".", "2", "a", ".", "a", "^"], [0, 2, 3, 5, 6].map(row => at(0, row)))
    == [0, 0, 0, 12, 0]
}

test "joined stones count separately" {
  expect counts_in(
    ["..^..", "...^.", ".....", "aaaaa"],
    [-2, -1, 0, 1, 2].map(column => at(column, 3)),
  ) == [0, 6, 3, 0, 3]
}
