import ./helpers { at }
import ./sketch { sketch }
import ./tuning { note_name }

test "hollows join along their sides, and round a bend" {
  layout = sketch(["a.c", "bab"])
  expect combined_size(layout, each(at(-1, 0), at(1, 0), at(0, 1))) == 9
  expect note_name(note_at(layout, at(1, 0))) == "D4"
  expect bodies(layout).size == 1
}

test "hollows don't join at a corner, or through another piece" {
  layout = sketch(["a3c", ".b."])
  expect [at(-1, 0), at(0, 1), at(1, 0)].map(cell => combined_size(layout, cell)) == [1, 2, 3]
  expect bodies(layout).size == 3
}

test "each stone of a ring is counted once" {
  expect combined_size(sketch(["aaa", "a.a", "aaa"]), at(0, 0)) == 8
}

test "a bridge deepens both sides, and taking it away parts them again" {
  var layout = sketch(["b.c"])
  layout.set(at(0, 0), :hollow(1))
  expect [at(-1, 0), at(1, 0)].map(cell => note_name(note_at(layout, cell))) == ["A4", "A4"]
  layout.remove(at(0, 0))
  expect [at(-1, 0), at(1, 0)].map(cell => note_name(note_at(layout, cell))) == ["G5", "E5"]
}
