// Writes a cave as a word that fits in an address. Each letter stands for a small number: first
// the cavern, the leak and the mineral, and then each piece's column, row and form. Links that
// have been sent depend on the order of those tables, so only ever add to their ends.
//
// An old link is just those letters. A new one has a mark before them, and digits after: 1 or 0 for
// the switch, and then a count for each piece and for each column of the floor. So the letters fix
// how many digits there are, and a new link that's cut short always has too few.
import ./cave { Cave }
import ./cavern { Cavern, Cell }
import ./layout { Layout, Leak, Piece }
import ./tools { Tool }
import ./tuning { Mineral }

const forms: List<Piece> = Tool.all.flat_map(tool => tool.pieces())

const version_mark = "2"
const digits_per_count = 3

// A cavern that has shrunk still keeps the stalagmites that are now beyond its walls.
const floor_columns = List.filled_by(15, index => index - 7)

pub fn encode(cave: Cave) -> Text {
  Cave { layout, floor, spires } = cave
  counts = layout.pieces.keys().map(cell => spires.count(layout, cell))
    + floor_columns.map(column => Int(floor.lime_in(column)))
  switch = if layout.is_growing { "1" } else { "0" }
  digits = counts.map(count => count.zero_pad(digits_per_count)).join("")
  "{version_mark}{encode_layout(layout)}{switch}{digits}"
}

fn encode_layout(layout: Layout) -> Text {
  var word = letters([Int(layout.cavern), Int(layout.leak), Int(layout.mineral)])
  for cell, piece in layout.pieces {
    form = forms.find(piece) else panic("every piece belongs to a tool")
    word += letters([cell.column + layout.cavern.reach, cell.row, form])
  }

  word
}

fn letters(numbers: [Int]) -> Text { numbers.map(number => "{Char('a' + u8(number))}").join("") }

// This is none if the word is damaged, or has an impossible count.
pub fn decode(word: Str) -> Cave? {
  rest = word.strip_prefix(version_mark) else return Cave { layout: try decode_layout(word) }
  switch_at = try rest.bytes.find_where(symbol => symbol is '0' | '1')
  var cave = Cave { layout: try decode_layout(rest.bytes[..switch_at]) }
  cave.layout.is_growing = rest[switch_at] == '1'

  (cells, digits) = (cave.layout.pieces.keys(), rest.bytes[switch_at + 1..])
  if digits.size != digits_per_count * (cells.size + floor_columns.size) { return none }
  var counts = List<Int>()
  for count in digits.chunks(digits_per_count) { counts.push(try count.parse_digits(10)) }

  for index, cell in cells {
    if not cave.spires.set(cave.layout, cell, counts[index]) { return none }
  }

  for index, column in floor_columns {
    if not cave.floor.set(cave.layout, column, counts[cells.size + index]) { return none }
  }

  cave
}

// This is none if the word isn't a layout. One that's cut off between two pieces still is one.
fn decode_layout(word: [u8]) -> Layout? {
  numbers = word.map(letter => Int(letter) - Int(u8('a')))
  [cavern, leak, mineral, ..] = numbers else return none
  var decoded = Layout(
    cavern: try Cavern.all.get(cavern),
    leak: try Leak.all.get(leak),
    mineral: try Mineral.all.get(mineral),
  )
  for piece in numbers[3..].chunks(3) {
    [column, row, form] = piece else return none
    cell = Cell { column: column - decoded.cavern.reach, row }
    decoded.set(cell, try forms.get(form)) catch _ { return none }
  }

  decoded
}
