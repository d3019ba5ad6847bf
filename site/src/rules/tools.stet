// What the player's tools do to a cave.
import ./cave { Cave }
import ./cavern { Cell }
import ./hollows {
  adding_never_raises, body_at, moving_never_raises, note_at, size_at, stays_joined,
}
import ./layout { Piece, Refusal }

pub table Tool | title: Str | purpose: Str {
  hollow       | "Hollow"   | "Rings when struck"
  ledge        | "Ledge"    | "Splits the drips"
  cup          | "Cup"      | "Tips when full"
  chisel       | "Chisel"   | "Removes, or pares down"
}

// What a tool is set to. The last two are the chisel's.
pub type Choice = piece(Piece) | remove | pare

pub fn Tool.choices(self) -> List<Choice> {
  if self == :chisel { [:remove, :pare] } else { @pieces().map(piece => Choice.piece(piece)) }
}

// The pieces that this tool can set down.
pub fn Tool.pieces(self) -> List<Piece> {
  match self {
    :hollow => [:hollow(1), :hollow(2), :hollow(3), :hollow(4), :hollow(5), :hollow(6)]
    :ledge => [:ledge(:left), :ledge(:both), :ledge(:right)]
    :cup => [:cup(2), :cup(3), :cup(4), :cup(5), :cup(6), :cup(7), :cup(8)]
    :chisel => []
  }
}

pub fn Choice.tool(self) -> Tool {
  if self is :piece(piece) { tool_for(piece) } else { :chisel }
}

table tool_for(piece: Piece) -> Tool {
  :hollow(_) => :hollow
  :ledge(_)  => :ledge
  :cup(_)    => :cup
}

// The next size, slope or mark. Slopes and marks go round, but a hollow only grows.
fn next_form(piece: Piece) -> Piece {
  claim fails == (piece == :hollow(6))
  claim if succeeds and piece is :hollow(size) { result is :hollow(next) and next == size + 1 }

  if piece == :hollow(6) { fail Refusal.full_grown }
  forms = tool_for(piece).pieces()
  index = forms.find(piece) else panic("every piece belongs to its tool")
  forms[(index + 1) % forms.size]
}

// Every tap comes through here. The function for each choice claims the rest of what it does.
pub fn tap(edit cave: Cave, cell: Cell, choice: Choice) {
  spec before = old cave.layout
  claim every other: Cell { other == cell or cave.layout.at(other) == before.at(other) }
  claim match choice {
    :piece(piece) => (if succeeds and before.at(cell) is none { cave.layout.at(cell) == piece })
      and every other, _ in before.pieces { note_at(cave.layout, other) <= note_at(before, other) }
    :remove => succeeds and cave.layout.at(cell) is none
    :pare => cave.layout.pieces.has(cell) == before.pieces.has(cell)
      and identical(cave.floor, old cave.floor)
      and identical(cave.spires, old cave.spires)
  }

  match choice {
    :piece(piece) => set_or_change(edit cave, cell, piece)
    :remove => remove(edit cave, cell)
    :pare => pare(edit cave, cell)
  }
}

// Whether a tap sounds the piece that it leaves in its cell, even if the tap was refused.
pub table sounds(choice: Choice, left: Piece) -> Bool {
  :piece(_) | _                     => true
  :pare     | :hollow(_) or :cup(_) => true
  _         | _                     => false
}

// Sets the piece down, or changes the form of the one that's already there.
fn set_or_change(edit cave: Cave, cell: Cell, piece: Piece) {
  spec before = old cave.layout
  claim succeeds == (before.cavern.has(cell) and size_at(before, cell) < 6)
  claim every other: Cell { other == cell or cave.layout.at(other) == before.at(other) }
  claim if succeeds and before.at(cell) is none { cave.layout.at(cell) == piece }
  claim if 1 <= size_at(before, cell) < 6 {
    size_at(cave.layout, cell) == size_at(before, cell) + 1
  }

  // It takes no stone away, and raises no note anywhere in the cave.
  claim identical(cave.floor, old cave.floor)
  claim every other, _ in before.pieces { note_at(cave.layout, other) <= note_at(before, other) }

  // A piece keeps its count through a change of form.
  claim loses_counts(old cave, cave, cell.below(), none)

  cave.layout.set(cell, if cave.layout.at(cell) is some(there) { next_form(there) } else { piece })
  prove every other, _ in before.pieces {
    note_at(cave.layout, other) <= note_at(before, other)
  } by {
    adding_never_raises(before, cave.layout, other)
  }
}

// Takes away the piece or the stalagmite that's in this cell.
fn remove(edit cave: Cave, cell: Cell) {
  claim cave.layout.at(cell) is none
  claim every other: Cell {
    other == cell or cave.layout.at(other) == (old cave.layout).at(other)
  }

  // It takes down the stalagmite that it touches, and no other.
  spec before = old cave
  claim every column: Int {
    is_struck = column == cell.column and before.floor.catches(before.layout, cell)
    left = if is_struck { 0 } else { before.floor.height(before.layout, column) }
    cave.floor.height(before.layout, column) == left
  }

  claim loses_counts(before, cave, cell.below(), cell)

  if cave.floor.catches(cave.layout, cell) {
    cave.floor.chip(cell.column)
  } else {
    cave.layout.remove(cell)
    cave.spires.chip(cell.below())
  }
}

// Takes a stone's size or a cup's mark down by one.
fn pare(edit cave: Cave, cell: Cell) {
  spec before = old cave.layout
  claim fails == (before.at(cell) == :hollow(1) or before.at(cell) == :cup(2))
  claim match before.at(cell) {
    some(:hollow(size)) if size > 1 => size_at(cave.layout, cell) == size - 1
    some(:cup(mark)) if mark > 2 => cave.layout.at(cell) is some(:cup(next)) and next == mark - 1
    else => identical(cave, old cave)
  }

  // No piece is lost, and nothing else that the player chose is changed.
  claim every other: Cell { cave.layout.pieces.has(other) == before.pieces.has(other) }
  claim every other: Cell { other == cell or cave.layout.at(other) == before.at(other) }
  claim cave.layout.cavern == before.cavern and cave.layout.leak == before.leak
  claim cave.layout.mineral == before.mineral and cave.layout.is_growing == before.is_growing

  // No stalagmite changes, in what's kept of it or in how it stands among the pieces.
  claim identical(cave.floor, old cave.floor) and identical(cave.spires, old cave.spires)
  claim every column: Int {
    cave.floor.height(cave.layout, column) == (old cave.floor).height(before, column)
  }

  claim every other: Cell {
    cave.spires.count(cave.layout, other) == (old cave.spires).count(before, other)
  }

  match cave.layout.at(cell) else return {
    :hollow(1) | :cup(2) => fail Refusal.fully_pared
    :hollow(size) => cave.layout.set(cell, :hollow(size - 1))
    :cup(mark) => cave.layout.set(cell, :cup(mark - 1))
    :ledge(_) => {}
  }
}

// Carries a piece to another cell. To the body that a stone leaves, that's like the chisel.
pub fn drag(edit cave: Cave, from: Cell, to: Cell) {
  spec before = old cave.layout
  spec is_free = before.cavern.has(to) and (to == from or before.at(to) is none)
  claim succeeds == (before.at(from) is not none and is_free)
  claim identical(cave.floor, old cave.floor)
  claim if succeeds {
    cave.layout.at(to) == before.at(from) and (to == from or cave.layout.at(from) is none)
  } else {
    identical(cave.layout, before)
  }

  claim every other, piece in before.pieces { other == from or cave.layout.at(other) == piece }

  // No other body's note rises, and that includes any that the stone is set against.
  claim every other, _ in before.pieces {
    if not body_at(before, other).has(from) {
      note_at(cave.layout, other) <= note_at(before, other)
    }
  }

  // Nor does the stone's own, unless it has been parted from a stone that it was joined to.
  claim if succeeds and stays_joined(before, from, cave.layout, to) {
    note_at(cave.layout, to) <= note_at(before, from)
  }

  claim if succeeds {
    loses_counts(old cave, cave, to.below(), if to != from { some(from) } else { none })
  }

  cave.layout.move(from, to)
  prove every other, _ in before.pieces {
    if not body_at(before, other).has(from) {
      note_at(cave.layout, other) <= note_at(before, other)
    }
  } by {
    adding_never_raises(before, cave.layout, other)
  }

  prove if stays_joined(before, from, cave.layout, to) {
    note_at(cave.layout, to) <= note_at(before, from)
  } by {
    moving_never_raises(before, from, cave.layout, to)
  }
}

// The piece under a tool loses its count, and so does one that's taken away. No other count
// changes.
spec fn loses_counts(before: Cave, after: Cave, under: Cell, taken: Cell?) -> Bool {
  if before.spires.fits(before.layout) {
    every cell: Cell {
      left = if cell == under or cell == taken {
        0
      } else {
        before.spires.count(before.layout, cell)
      }

      after.spires.count(after.layout, cell) == left
    }
  }
}
