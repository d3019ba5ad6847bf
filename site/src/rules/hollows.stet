// Hollows that touch are joined into one body, which has one voice.
import ./cavern { Cell }
import ./layout { Layout }
import ./tuning { Note, larger_is_deeper }

// This is 0 where there's no hollow.
pub fn size_at(layout: Layout, cell: Cell) -> Int {
  claim if layout.pieces.get(cell) is some(:hollow(size)) { result == size } else { result == 0 }

  if layout.at(cell) is some(:hollow(size)) { size } else { 0 }
}

// Returns `start`, and then every hollow that's joined to it.
pub fn body_at(layout: Layout, start: Cell) -> List<Cell> {
  claim result.first() == start and result.all_distinct(cell => cell)
  claim is_chained(layout, result)
  claim every cell in result { has_all_touching(layout, result, cell) }

  var body: List<Cell> = [start], searched = 0
  while searched < body.size {
    // The body is whole once every cell in it has been searched round.
    invariant every i in 0..searched { has_all_touching(layout, body, body[i]) }

    add_touching(layout, edit body, searched)
    searched += 1
  }

  body
}

fn add_touching(layout: Layout, edit body: List<Cell>, index: Int) {
  proved require 0 <= index < body.size
  proved require body.all_distinct(cell => cell) and is_chained(layout, body)
  claim body.all_distinct(cell => cell) and is_chained(layout, body)
  claim extends(body, old body) and has_all_touching(layout, body, body[index])

  for other, _ in layout.pieces {
    if joins(layout, body[index], other) and not body.has(other) { body.push(other) }
  }
}

fn joins(layout: Layout, cell: Cell, other: Cell) -> Bool {
  claim result == (cell.touches(other) and layout.at(other) is some(:hollow(_)))

  cell.touches(other) and size_at(layout, other) > 0
}

// Nothing is in the body that doesn't belong: each hollow touches one that was found before it.
spec fn is_chained(layout: Layout, body: [Cell]) -> Bool {
  every later in 1..body.size {
    any earlier in 0..later { joins(layout, body[earlier], body[later]) }
  }
}

spec fn has_all_touching(layout: Layout, body: [Cell], cell: Cell) -> Bool {
  every other, _ in layout.pieces {
    if joins(layout, cell, other) { body.has(other) }
  }
}

spec fn extends(longer: [Cell], shorter: [Cell]) -> Bool {
  shorter.size <= longer.size and every i in 0..shorter.size { longer[i] == shorter[i] }
}

pub fn combined_size(layout: Layout, cell: Cell) -> Int {
  body_at(layout, cell).sum(member => size_at(layout, member))
}

// The note that rings when a drop strikes the hollow at `cell`.
pub fn note_at(layout: Layout, cell: Cell) -> Note {
  claim result == layout.mineral.note(body_at(layout, cell).sum(stone => size_at(layout, stone)))

  layout.mineral.note(combined_size(layout, cell))
}

// Each body in the cave, once.
pub fn bodies(layout: Layout) -> List<List<Cell>> {
  var found = List<List<Cell>>()
  for cell, piece in layout.pieces {
    if piece is :hollow(_) and not found.any(body => body.has(cell)) {
      found.push(body_at(layout, cell))
    }
  }

  found
}

// Hollows that touch have the same note.
pub proof fn joined_hollows_share_a_voice(layout: Layout, one: Cell, other: Cell) {
  require size_at(layout, one) > 0 and size_at(layout, other) > 0 and one.touches(other)
  claim note_at(layout, one) == note_at(layout, other)

  size_is_within(layout, one, layout, other)
  size_is_within(layout, other, layout, one)
}

// If none of a body's stones has shrunk or gone, then its note hasn't risen. That covers setting or
// dragging a stone against it, bridging it to another body, and making a stone larger.
pub proof fn adding_never_raises(before: Layout, after: Layout, cell: Cell) {
  require after.mineral == before.mineral
  require every other in body_at(before, cell) { size_at(after, other) >= size_at(before, other) }
  claim note_at(after, cell) <= note_at(before, cell)

  // The body is no smaller than it was.
  size_is_within(before, cell, after, cell)

  // A larger body is never higher.
  larger_is_deeper(before.mineral, combined_size(before, cell), combined_size(after, cell))
}

// Whether a stone that has moved is still joined to all the stones that it was before.
pub spec fn stays_joined(before: Layout, from: Cell, after: Layout, to: Cell) -> Bool {
  joined = body_at(after, to)
  every cell in body_at(before, from) { cell == from or joined.has(cell) }
}

pub proof fn moving_never_raises(before: Layout, from: Cell, after: Layout, to: Cell) {
  require after.mineral == before.mineral and stays_joined(before, from, after, to)
  require size_at(after, to) == size_at(before, from) and (to == from or size_at(before, to) == 0)
  require every cell: Cell {
    cell == from or size_at(after, cell) >= size_at(before, cell)
  }

  claim note_at(after, to) <= note_at(before, from)

  // The stone is the first of each body, and the rest of the old one is within the rest of the new.
  part = body_at(before, from)
  whole = body_at(after, to)
  prove every cell in part.without(0) { size_at(before, cell) > 0 and cell != from }
  part_is_no_larger(after, part.without(0), whole.without(0))
  prove part.without(0).sum(cell => size_at(before, cell))
    <= part.without(0).sum(cell => size_at(after, cell))
  larger_is_deeper(before.mineral, combined_size(before, from), combined_size(after, to))
}

// A body that has one cell of an earlier body has all of them, and so is at least as large.
proof fn size_is_within(before: Layout, inner: Cell, after: Layout, outer: Cell) {
  require every cell in body_at(before, inner) { size_at(after, cell) >= size_at(before, cell) }
  require body_at(after, outer).has(inner)
  claim combined_size(before, inner) <= combined_size(after, outer)

  part = body_at(before, inner)
  whole = body_at(after, outer)
  chain_is_within(before, part, after, whole, part.size)
  part_is_no_larger(after, part, whole)
}

proof fn chain_is_within(before: Layout, part: [Cell], after: Layout, whole: [Cell], count: Int) {
  require 1 <= count <= part.size and is_chained(before, part) and whole.has(part[0])
  require every cell in part { size_at(after, cell) >= size_at(before, cell) }
  require every cell in whole { has_all_touching(after, whole, cell) }
  claim every i in 0..count { whole.has(part[i]) }

  if count > 1 { chain_is_within(before, part, after, whole, count - 1) }
}

proof fn part_is_no_larger(layout: Layout, part: [Cell], whole: [Cell]) {
  require part.all_distinct(cell => cell) and every cell in part { whole.has(cell) }
  claim part.sum(cell => size_at(layout, cell)) <= whole.sum(cell => size_at(layout, cell))

  if part.size > 0 and whole.find(part[0]) is some(index) {
    part_is_no_larger(layout, part.without(0), whole.without(index))
  }
}
