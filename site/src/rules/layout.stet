// Everything that the player chooses: the cavern, its leak, its mineral, the pieces in it, and
// whether its stalagmites grow.
import json { Json }
import ./cavern { Cavern, Cell }
import ./tuning { Mineral }

pub type Slope = both | left | right
Slope is Json

pub type Mark = Int where 2 <= it <= 8
pub type HollowSize = Int where 1 <= it <= 6

pub type Piece = ledge(Slope) | cup(Mark) | hollow(HollowSize)
Piece is Json

pub table Leak | title: Str    | ticks_apart: Int {
  seep         | "Seep"        | 20
  slow         | "Slow drip"   | 12
  steady       | "Steady drip" | 8
  quick        | "Quick drip"  | 6
  trickle      | "Trickle"     | 4
}

Leak is Json

pub type Refusal = outside | occupied | nothing_there | in_the_way | full_grown | fully_pared

pub type Layout {
  pub readonly cavern: Cavern,
  pub readonly pieces: Map<Cell, Piece>,
  pub leak: Leak,
  pub mineral: Mineral,
  pub is_growing: Bool = true,
}
  // No piece is ever buried in the rock.
  claim every cell, _ in @pieces { @cavern.has(cell) }

pub Layout is Json

pub fn Layout.new(
  cavern: Cavern = :nook,
  leak: Leak = :steady,
  mineral: Mineral = :moonstone,
) -> Layout {
  Layout { cavern, pieces: Map(), leak, mineral }
}

pub fn Layout.at(self, cell: Cell) -> Piece? { @pieces.get(cell) }

// Sets a piece down, in place of any that was there.
pub fn Layout.set(edit self, cell: Cell, piece: Piece) {
  claim succeeds == @cavern.has(cell)
  claim if fails { identical(self, old self) } else { @at(cell) == piece }
  claim every other: Cell { other == cell or @at(other) == (old self).at(other) }

  if not @cavern.has(cell) { fail Refusal.outside }
  @pieces[cell] = piece
}

pub fn Layout.remove(edit self, cell: Cell) { _ = @pieces.swap_remove(cell) }

pub fn Layout.move(edit self, from: Cell, to: Cell) {
  // A move never costs the player a piece.
  claim @pieces.size == old @pieces.size
  claim if fails { identical(self, old self) } else { @at(to) == (old self).at(from) }
  claim if succeeds and to != from { @at(from) is none }
  claim every other: Cell {
    other == from or other == to or @at(other) == (old self).at(other)
  }

  // Any piece can go to any free cell of the cavern.
  spec is_free = (old @cavern).has(to) and (to == from or not (old @pieces).has(to))
  claim succeeds == ((old @pieces).has(from) and is_free)

  piece = @at(from) else fail Refusal.nothing_there
  if not @cavern.has(to) { fail Refusal.outside }
  if to != from and @pieces.has(to) { fail Refusal.occupied }
  @remove(from)
  @pieces[to] = piece
}

pub fn Layout.resize(edit self, cavern: Cavern) {
  claim identical(@pieces, old @pieces)
  claim succeeds == (every cell, _ in @pieces { cavern.has(cell) })
  claim @cavern == if succeeds { cavern } else { old @cavern }

  if @pieces.any((cell, _) => not cavern.has(cell)) { fail Refusal.in_the_way }
  @cavern = cavern
}
