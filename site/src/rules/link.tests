import ./examples { Example, layout_of }
import ./grotto { Grotto }
import ./helpers { at, drip_on }
import ./sketch { sketch }

test "a link that was once sent keeps its meaning" {
  expect decode("beddaaeahfap")
    == Cave { layout: sketch(["a^8"], cavern: :chamber, leak: :trickle, mineral: :amethyst) }
  expect decode("acaddd") == Cave { layout: sketch([".", ".", ".", "d"]) }
}

test "each example reads back, bare or grown, and is refused if it's cut short" (example: Example) {
  var running = Grotto(Cave { layout: layout_of(example) })
  for _ in 0..each(0, 3000) { _ = running.tick() }
  word = encode(running.cave)
  expect decode(word) == running.cave
  for size in 0..word.size { expect decode(word.first_bytes(size)) is none }
}

test "any cave reads back" (
  cavern: Cavern,
  leak: Leak,
  mineral: Mineral,
  pieces: List<(u8, u8, Piece)>,
  is_growing: Bool,
  drops: List<u8>,
) {
  var built = Layout(cavern: cavern, leak: leak, mineral: mineral)
  for (across, down, piece) in pieces {
    built.set(
      Cell { column: across % cavern.columns() - cavern.reach, row: down % cavern.rows },
      piece,
    )
  }

  var cave = Cave { layout: built }
  for index, count in drops {
    if built.pieces.keys().get(index) is some(cell) { drip_on(edit cave, cell, count) }
    for _ in 0..4 * Int(count) { cave.floor.deposit(built, index % 15 - 7) }
  }

  cave.layout.is_growing = is_growing
  word = encode(cave)
  expect decode(word) == cave
  for size in 0..word.size { expect decode(word.first_bytes(size)) is none }
}

test "a damaged word is refused" {
  expect decode(each("", "ac", "acaa", "acaaa", "zca", "acahaa", "acaaha", "acaaaq", "ACA", "acé"))
    is none
}

test "a link has room for the widest floor" (cavern: Cavern) {
  expect floor_columns.has(cavern.reach) and floor_columns.has(-cavern.reach)
}

// A new link with the switch off, these counts on its pieces, and this one on the floor under the
// leak.
fn link_with(built: Str, counts: Str, lime: Str = "000") -> Text {
  bare = "000".repeat(7)
  "2{built}0{counts}{bare}{lime}{bare}"
}

test "a link with stalagmites keeps its meaning" {
  var cave = Cave { layout: sketch([".", ".", ".", "d"]) }
  drip_on(edit cave, at(0, 3), 130)
  for _ in 0..129 { cave.floor.deposit(cave.layout, 0) }
  cave.layout.is_growing = false
  expect decode(link_with("acaddd", "130", lime: "129")) == cave

  // This is the whole word as it has been sent, which ends with the floor's fifteen columns.
  expect encode(cave) == "2acaddd0130000000000000000000000129000000000000000000000"
}

test "a count is refused just if it's impossible" {
  // These are a stone, a ledge, a cup, a stone in the top row, and a stone under another.
  (built, possible, impossible) = each(
    ("acaddd", "229", "230"),
    ("acaddd", "001", "-01"),
    ("acaddh", "169", "170"),
    ("acaddk", "000", "001"),
    ("acadad", "000", "001"),
    ("acadcdddd", "001000", "000001"),
  )
  expect decode(link_with(built, possible)) is not none
  expect decode(link_with(built, impossible)) is none
}

test "a floor is refused if it's past its last row, or up into a piece" {
  (built, possible, impossible) = each(("acadad", "800", "801"), ("acadgd", "029", "030"))
  expect decode(link_with(built, "000", lime: possible)) is not none
  expect decode(link_with(built, "000", lime: impossible)) is none
}
