import ./cave { Cave }
import ./examples
import ./grotto { Grotto }
import ./helpers { at }
import ./hollows { note_at }
import ./sketch { sketch }
import ./tuning { note_name }

fn rings(cell: Cell, count: Int) -> List<Strike> {
  List.filled(count, Strike { cell, impact: :ring })
}

test "a ledge crumbles on its 170th drop and a stone on its 230th, and each starts again" {
  (symbol, last) = each(("^", 170), ("d", 230))
  layout = sketch([".", symbol])
  var spires = Spires()
  for drop in 1..=2 * last + 1 {
    crumbled = spires.grow(layout, rings(at(0, 1), 1))
    expect crumbled.size == (if drop % last == 0 { 1 } else { 0 })
    expect spires.count(layout, at(0, 1)) == drop % last
  }
}

test "drops that land together all count, even past the one that crumbles it" {
  layout = sketch([".", "d"])
  var spires = Spires()
  expect spires.grow(layout, rings(at(0, 1), 229)) == []
  expect spires.grow(layout, rings(at(0, 1), 3)) == [Strike { cell: at(0, 1), impact: :crumble }]
  expect spires.count(layout, at(0, 1)) == 2
}

// The counts at these cells, once twelve drops have gone by.
fn counts_in(lines: [Str], cells: [Cell]) -> List<Int> {
  var grotto = Grotto(Cave { layout: sketch(lines, leak: :seep) })
  for _ in 0..240 { _ = grotto.tick() }
  cells.map(cell => grotto.cave.spires.count(grotto.cave.layout, cell))
}

test "the top row, a cup and a piece under another count nothing" {
  expect counts_in(["a", ".", "2", "a", ".", "a", "^"], [0, 2, 3, 5, 6].map(row => at(0, row)))
    == [0, 0, 0, 12, 0]
}

test "joined stones count separately" {
  expect counts_in(
    ["..^..", "...^.", ".....", "aaaaa"],
    [-2, -1, 0, 1, 2].map(column => at(column, 3)),
  ) == [0, 6, 3, 0, 3]
}

data Ring { tick: Int, note: Text }

// Runs until there have been this many more rings.
fn listen(edit grotto: Grotto, count: Int) -> List<Ring> {
  var heard = List<Ring>()
  while heard.size < count {
    tick = grotto.ticks
    for strike in grotto.tick() {
      if strike.impact != :ring { continue }
      heard.push(Ring { tick, note: note_name(note_at(grotto.cave.layout, strike.cell)) })
    }
  }

  heard
}

fn first_rings(lines: [Str], count: Int, is_growing: Bool = true) -> List<Ring> {
  var layout = sketch(lines)
  layout.is_growing = is_growing
  var grotto = Grotto(Cave { layout })
  listen(edit grotto, count)
}

// How many ticks early each ring is, against the same cave with no stalagmites.
fn ticks_early(lines: [Str], count: Int) -> List<Int> {
  (grown, bare) = (first_rings(lines, count), first_rings(lines, count, is_growing: false))
  List.filled_by(count, index => bare[index].tick - grown[index].tick)
}

// Each run is a length, and the number to repeat.
fn in_runs(runs: [(Int, Int)]) -> List<Int> { runs.flat_map(run => List.filled(run.0, run.1)) }

const lone_hollow = [".", ".", ".", "d"]

test "a hollow rings a tick early at half a row, two at a whole row, and then on time again" {
  expect ticks_early(lone_hollow, 291) == in_runs([(60, 0), (60, 1), (110, 2), (60, 0), (1, 1)])
  heard = first_rings(lone_hollow, 290)
  expect [61, 121, 231].map(ring => heard[ring - 1].tick - heard[ring - 2].tick) == [7, 7, 10]
  expect heard.all(ring => ring.note == "D5")
}

test "a ledge's stalagmite brings everything below it earlier, and the notes keep their turns" {
  lines = [".", "^", "d.f"]
  expect ticks_early(lines, 230) == in_runs([(60, 0), (60, 1), (50, 3), (60, 1)])
  for index, ring in first_rings(lines, 1000) { expect ring.note == ["D5", "A4"][index % 2] }
}

test "a drop off a ledge in the row above is one tick early at either height" {
  expect ticks_early([">", "..d"], 231) == in_runs([(60, 0), (170, 1), (1, 0)])
}

test "a drop off a ledge two rows above gets the whole row" {
  expect ticks_early([">", ".", "..d"], 231) == in_runs([(60, 0), (60, 1), (110, 2), (1, 0)])
}

test "a drop that leaves one hollow for the tip on another rings them both" {
  for index, ring in first_rings(["a", ".", "d"], 500) {
    expect ring.note == ["A5", "D5"][index % 2]
  }
}

test "a cup's run comes earlier, and is split when the stalagmite crumbles under it" {
  for index, ring in first_rings([".", "3", ".", "d", "d"], 3 * 77) {
    tip = index / 3 + 1
    delays = match tip {
      1..=20 => [4, 5, 6]
      21..=40 => [3, 4, 5]
      41..=76 => [2, 3, 4]
      else => [2, 3, 6]
    }

    // The cup first tips on tick 20, and then on every 24th.
    expect ring == Ring { tick: 24 * tip - 4 + delays[index % 3], note: "E4" }
  }
}

fn set_growing(edit grotto: Grotto, is_growing: Bool) {
  var cave = copy grotto.cave
  cave.layout.is_growing = is_growing
  grotto.rebuild(cave)
}

test "with growth off the tune holds, and it goes on from there once that's back on" {
  var grotto = Grotto(Cave { layout: sketch(lone_hollow) })
  _ = listen(edit grotto, 130)
  set_growing(edit grotto, false)
  (kept, drained) = (copy grotto.cave, grotto.water.drained)
  on_time = first_rings(lone_hollow, 630, is_growing: false)
  expect listen(edit grotto, 500).map(ring => ring.tick + 2)
    == on_time[130..].map(ring => ring.tick)
  expect grotto.cave == kept and grotto.water.drained == drained + 500
  expect kept.spires.count(kept.layout, at(0, 3)) == 130

  set_growing(edit grotto, true)
  _ = listen(edit grotto, 99)
  expect grotto.cave.spires.count(kept.layout, at(0, 3)) == 229
  _ = listen(edit grotto, 1)
  expect grotto.cave.spires == Spires()
}

test "in the Music Box, some stalagmite rises or crumbles in every five minutes of an hour" {
  layout = examples.layout_of(:music_box)
  var grotto = Grotto(Cave { layout }), changed_at = 0
  for tick in 0..36_000 {
    before = copy grotto.cave.spires
    for strike in grotto.tick() {
      height = grotto.cave.spires.height(layout, strike.cell)
      if height != before.height(layout, strike.cell) { changed_at = tick }
    }

    expect tick - changed_at < 3000
    expect grotto.water.falling.size + grotto.water.held() + grotto.water.drained == grotto.leaked
  }
}
