import ./helpers { at }
import ./sketch { sketch }
import ./tuning { note_name }

test "a tap changes the piece that's there, whatever is in hand" {
  (before, after) = each((".", "3"), ("a", "b"), ("e", "f"), ("^", ">"), (">", "<"), ("8", "2"))
  var cave = Cave { layout: sketch([before]) }
  tap(edit cave, at(0, 0), :piece(:cup(3)))
  expect cave.layout == sketch([after])
}

fn notes(cave: Cave, cells: [Cell]) -> List<Text> {
  cells.map(cell => note_name(note_at(cave.layout, cell)))
}

test "each tap on a stone deepens its whole body, until the stone is size 6" {
  var cave = Cave { layout: sketch(["ad."]) }
  for note in ["A4", "G4"] {
    tap(edit cave, at(0, 0), :piece(:hollow(1)))
    expect notes(cave, [at(-1, 0), at(0, 0)]) == [note, note]
  }

  expect tap(edit cave, at(0, 0), :piece(:hollow(1))) fails Refusal.full_grown
  expect cave.layout == sketch(["af."])
}

test "a dragged stone deepens the hollow that it joins, and only the one that it leaves rises" {
  var cave = Cave { layout: sketch(["fb..c"]) }
  drag(edit cave, at(-1, 0), at(1, 0))
  expect notes(cave, [at(-2, 0), at(1, 0), at(2, 0)]) == ["A4", "C5", "C5"]
}

test "a stone that's dragged round its own body keeps the note, unless it was the bridge" {
  (from, note) = each((at(-1, 0), "A4"), (at(0, 0), "C5"))
  var cave = Cave { layout: sketch(["abc"]) }
  drag(edit cave, from, at(1, 1))
  expect notes(cave, [at(1, 0), at(1, 1)]) == [note, note]
}

test "every piece but the largest hollow has another form" (piece: Piece) {
  if piece == :hollow(6) {
    expect next_form(piece) fails Refusal.full_grown
  } else {
    expect next_form(piece) != piece and tool_for(next_form(piece)) == tool_for(piece)
  }
}

test "the chisel takes only what it touches" {
  var cave = Cave { layout: sketch(["a"]) }
  for _ in 0..30 { cave.floor.deposit(cave.layout, 0) }
  tap(edit cave, at(0, 0), :remove)
  tap(edit cave, at(0, 5), :remove)
  expect cave.layout == sketch([]) and cave.floor.height(cave.layout, 0) == 1
  tap(edit cave, at(0, 6), :remove)
  expect cave == Cave {}
}

test "paring takes a stone or a cup down by one, and leaves anything else" {
  (before, after) = each(("f", "e"), ("b", "a"), ("8", "7"), ("3", "2"), ("^", "^"), (".", "."))
  var cave = Cave { layout: sketch(["c{before}5"]) }
  pare(edit cave, at(0, 0))
  expect cave.layout == sketch(["c{after}5"])
}

test "the smallest stone and the lowest cup can't be pared" {
  layout = sketch([each("a", "2")])
  var cave = Cave { layout }
  expect pare(edit cave, at(0, 0)) fails Refusal.fully_pared
  expect cave == Cave { layout }
}

test "a pared hollow keeps the deepest note until it's under size 18" {
  var cave = Cave { layout: sketch([".", ".", ".", ".fffa"]) }
  stones = [at(-1, 3), at(0, 3), at(1, 3), at(2, 3)]
  expect notes(cave, stones) == ["E2", "E2", "E2", "E2"]
  for (size, note) in [(18, "E2"), (17, "G2")] {
    pare(edit cave, at(0, 3))
    expect hollows.combined_size(cave.layout, at(0, 3)) == size
    expect notes(cave, stones) == [note, note, note, note]
  }
}
