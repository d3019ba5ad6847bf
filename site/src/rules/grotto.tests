import ./cavern { Cavern }
import ./helpers { at }
import ./layout { Piece }
import ./sketch { sketch }
import ./tools
import ./water { Impact }

// The leak drips on ticks 0, 8, 16 and so on, and a drop takes two ticks to reach each row.
fn running(lines: [Str]) -> Grotto { Grotto(Cave { layout: sketch(lines) }) }

// Each strike's tick, column and impact, up to and including the tick `last`.
fn run_to(edit grotto: Grotto, last: Int) -> List<(Int, Int, Impact)> {
  var heard = List<(Int, Int, Impact)>()
  for tick in grotto.ticks..=last {
    for strike in grotto.tick() { heard.push((tick, strike.cell.column, strike.impact)) }
  }

  heard
}

// Falling, held and drained.
fn tally(grotto: Grotto) -> (Int, Int, Int) {
  (grotto.water.falling.size, grotto.water.held(), grotto.water.drained)
}

test "an empty cave drips into its pool" {
  var grotto = running([])
  expect run_to(edit grotto, 24) == [(16, 0, :pool), (24, 0, :pool)]
  expect grotto.leaked == 4 and tally(grotto) == (2, 0, 2)
}

test "a two-way ledge takes turns, and a sloped one doesn't" {
  (symbol, columns) = each(("^", [-1, 1, -1, 1]), ("<", [-1, -1, -1, -1]), (">", [1, 1, 1, 1]))
  var grotto = running([symbol])
  expect run_to(edit grotto, 40).filter(heard => heard.2 == :pool).map(heard => heard.1) == columns
}

test "the wall turns a drop back" {
  var grotto = running(["...>...", "....>..", ".....>.", "......>"])
  expect run_to(edit grotto, 16).has((16, 3, :pool))
}

test "a drop rings each body once, however tall it is" {
  var grotto = running(["a", "a", ".", "a"])
  expect run_to(edit grotto, 9) == [(2, 0, :ring), (8, 0, :ring)]
}

test "a cup fills, tips and plays a run" {
  var grotto = running(["3", "a"])
  expect run_to(edit grotto, 17) == [(2, 0, :fill(1)), (10, 0, :fill(2))]
  expect tally(grotto) == (1, 2, 0)
  expect run_to(edit grotto, 26)
    == [(18, 0, :tip(3)), (20, 0, :ring), (21, 0, :ring), (22, 0, :ring), (26, 0, :fill(1))]
}

test "every mark tips on its own count, time after time" {
  mark = each(2..9)
  var grotto = running(["{mark}"])
  tips = run_to(edit grotto, 24 * mark).filter(heard => heard.2 is :tip(_))
  expect tips == [1, 2, 3].map(turn => (2 + 8 * (turn * mark - 1), 0, Impact.tip(mark)))
}

test "a cup that's poured into keeps what's left over" {
  var grotto = running(["5", "2"])
  expect run_to(edit grotto, 40).count(heard => heard.2 == :tip(2)) == 2
  expect grotto.water.level(at(0, 1)) == 1
}

test "a cup counts two drops that land together, and tips between them" {
  // The upper cup goes just before its fourth drop arrives, which then falls beside the second of
  // the three that it spills.
  var grotto = running(["8", "."])
  _ = run_to(edit grotto, 25)
  grotto.rebuild(Cave { layout: sketch([".", "2"]) })
  expect run_to(edit grotto, 29)
    == [(27, 0, :fill(1)), (28, 0, :tip(2)), (28, 0, :fill(1)), (29, 0, :tip(2))]
}

test "a cup spills if it's removed, replaced or marked down to what it holds" {
  var grotto = running(["4"])
  _ = run_to(edit grotto, 18)
  grotto.rebuild(Cave { layout: sketch([each(".", "a", "3", "2")]) })
  expect tally(grotto) == (3, 0, 0)
}

test "a cup that's marked up keeps its water, and tips on the new mark" {
  var grotto = running(["4"])
  _ = run_to(edit grotto, 18)
  grotto.rebuild(Cave { layout: sketch(["5"]) })
  expect run_to(edit grotto, 34) == [(26, 0, :fill(4)), (34, 0, :tip(5))]
}

test "a pared cup keeps its water unless that makes up its new mark, and never tips" {
  mark = each(3..9)
  held = each(0..mark)
  var grotto = running(["{mark}"])
  _ = run_to(edit grotto, 8 * held)
  expect tally(grotto) == (1, held, 0)

  var cave = copy grotto.cave
  tools.tap(edit cave, at(0, 0), :pare)
  grotto.rebuild(cave)
  expect grotto.cave.layout == sketch(["{mark - 1}"]) and not grotto.water.is_pouring(at(0, 0))
  expect tally(grotto) == if held == mark - 1 { (1 + held, 0, 0) } else { (1, held, 0) }
}

test "a stalagmite catches the water a row sooner, which shifts the beat" {
  var grotto = running([])
  expect run_to(edit grotto, 262)[28..]
    == [(240, 0, :pool), (248, 0, :pool), (254, 0, :stalagmite(1)), (262, 0, :stalagmite(1))]
}

test "the busiest drip grows its stalagmite first" {
  var grotto = running([".^.", "..^"])
  _ = run_to(edit grotto, 8 * 70)
  expect [-1, 0, 1, 2].map(column => grotto.cave.floor.height(grotto.cave.layout, column))
    == [1, 0, 0, 0]
}

test "a drop drains if the cavern closes over it" {
  var grotto = Grotto(Cave { layout: Layout(cavern: :cathedral) })
  _ = run_to(edit grotto, 20)
  expect tally(grotto) == (3, 0, 0)
  grotto.rebuild(Cave {})
  expect tally(grotto) == (2, 0, 1)
}

test "a change elsewhere leaves the water alone, by either wall and just above the pool" {
  lines = ["...^...", "..<.>..", ".<...>.", "3......"]
  var grotto = running(lines)
  for _ in 0..80 {
    _ = grotto.tick()
    var changed = copy grotto
    changed.rebuild(Cave { layout: sketch(lines + ["a"]) })
    expect changed.water == grotto.water
  }
}

test "a cup's water drains if the cavern closes over it, and spills if it's just inside" {
  (row, expected) = each((6, (2, 0, 0)), (7, (1, 0, 1)))
  var hall = Layout(cavern: :hall, leak: :seep)
  hall.set(at(0, row), :cup(8))
  var grotto = Grotto(Cave { layout: hall })
  _ = run_to(edit grotto, 20)
  expect tally(grotto) == (1, 1, 0)
  grotto.rebuild(Cave {})
  expect tally(grotto) == expected
}

// These stay near the leak, where they'll get wet.
type Column = Int where -1 <= it <= 1
type Row = Int where 0 <= it <= 4
type Step = set(Column, Row, Piece) | remove(Column, Row) | resize(Cavern) | wait(u8)

test "whatever was built, all of its water drains once the pieces are gone" (steps: List<Step>) {
  var grotto = running([])
  for step in steps {
    var cave = copy grotto.cave
    match step {
      :set(column, row, piece) => cave.layout.set(at(column, row), piece)
      :remove(column, row) => cave.layout.remove(at(column, row))
      :resize(cavern) => cave.layout.resize(cavern)
      :wait(ticks) => _ = run_to(edit grotto, grotto.ticks + ticks)
    }

    grotto.rebuild(cave)
  }

  grotto.rebuild(Cave {})
  _ = run_to(edit grotto, grotto.ticks + 30)

  // Only the leak's latest drops are still on their way down.
  (falling, held, drained) = tally(grotto)
  expect falling <= 2 and held == 0 and drained == grotto.leaked - falling
}
