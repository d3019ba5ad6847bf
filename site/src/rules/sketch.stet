// Reads a layout from a picture made of text, which is how the examples and the tests write theirs.
//
//     .  nothing          ^ < >  a ledge that sheds both ways, to the left or to the right
//     2 to 8  a cup with that mark          a to f  a hollow of size 1 to 6
//
// The middle character of each line is under the leak.
import ./cavern { Cavern, Cell }
import ./layout { Layout, Leak, Piece }
import ./tuning { Mineral }

pub fn sketch(
  lines: [Str],
  cavern: Cavern = :nook,
  leak: Leak = :steady,
  mineral: Mineral = :moonstone,
) -> Layout {
  var drawn = Layout(cavern: cavern, leak: leak, mineral: mineral)
  for row, line in lines {
    for index, symbol in line.bytes {
      piece = piece_for(symbol) else continue
      drawn.set(Cell { column: index - line.size / 2, row }, piece) catch _ {
        panic("the sketch is larger than its cavern")
      }
    }
  }

  drawn
}

fn piece_for(symbol: u8) -> Piece? {
  match symbol {
    '.' => none
    '^' => :ledge(:both)
    '<' => :ledge(:left)
    '>' => :ledge(:right)
    '2'..='8' => :cup(symbol - '0')
    'a'..='f' => :hollow(symbol - 'a' + 1)
    else => panic("the sketch has an unknown symbol")
  }
}
