import ./examples { Example, layout_of }
import ./sketch { sketch }

test "a link that was once sent keeps its meaning" {
  expect decode("beddaaeahfap")
    == sketch(["a^8"], cavern: :chamber, leak: :trickle, mineral: :amethyst)
}

test "each example reads back" (example: Example) {
  expect decode(encode(layout_of(example))) == layout_of(example)
}

test "any layout reads back" (
  cavern: Cavern,
  leak: Leak,
  mineral: Mineral,
  pieces: List<(u8, u8, Piece)>,
) {
  var built = Layout(cavern: cavern, leak: leak, mineral: mineral)
  for (across, down, piece) in pieces {
    built.set(
      Cell { column: across % cavern.columns() - cavern.reach, row: down % cavern.rows },
      piece,
    )
  }

  expect decode(encode(built)) == built
}

test "a damaged word is refused" {
  expect decode(each("", "ac", "acaa", "acaaa", "zca", "acahaa", "acaaha", "acaaaq", "ACA", "acé"))
    is none
}
