// Writes a layout as a word that fits in an address. Each letter stands for a small number: first
// the cavern, the leak and the mineral, and then each piece's column, row and form. Links that
// have been sent depend on the order of those tables, so only ever add to their ends.
import ./cavern { Cavern, Cell }
import ./layout { Layout, Leak, Piece }
import ./tools { Tool }
import ./tuning { Mineral }

const forms: List<Piece> = Tool.all.flat_map(tool => tool.pieces())

pub fn encode(layout: Layout) -> Text {
  var word = letters([Int(layout.cavern), Int(layout.leak), Int(layout.mineral)])
  for cell, piece in layout.pieces {
    form = forms.find(piece) else panic("every piece belongs to a tool")
    word += letters([cell.column + layout.cavern.reach, cell.row, form])
  }

  word
}

fn letters(numbers: [Int]) -> Text { numbers.map(number => "{Char('a' + u8(number))}").join("") }

// This is none if the word isn't a layout. One that's cut off between two pieces still is one.
pub fn decode(word: Str) -> Layout? {
  numbers = word.bytes.map(letter => Int(letter) - Int(u8('a')))
  [cavern, leak, mineral, ..] = numbers else return none
  var decoded = Layout(
    cavern: try Cavern.all.get(cavern),
    leak: try Leak.all.get(leak),
    mineral: try Mineral.all.get(mineral),
  )
  for piece in numbers[3..].chunks(3) {
    [column, row, form] = piece else return none
    cell = Cell { column: column - decoded.cavern.reach, row }
    decoded.set(cell, try forms.get(form)) catch _ { return none }
  }

  decoded
}
