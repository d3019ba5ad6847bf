// How a tab takes in what other tabs have saved.
import json { Json }
import ./cave { Cave }
import ./cavern { Cell }
import ./history { ChangeKind }

// Saves are numbered, so that a tab can tell when it has missed some. `is_replacement` is the
// saved form of the change's kind. Undoing a replacement is one too.
pub data Stamp { number: Int = 0, is_replacement: Bool = false }
Stamp is Json

pub fn Stamp.next(self, kind: ChangeKind) -> Stamp {
  Stamp { number: @number + 1, is_replacement: kind == :replacement }
}

// Its parts are written one by one, so they may not fit each other yet.
pub data Save { cave: Cave, stamp: Stamp }

// `own` is this tab's cave, which has grown on from the save that it has `seen`.
pub fn caught_up(own: Cave, seen: Save, latest: Save, has_slept: Bool) -> Cave {
  spec saved = latest.cave
  claim identical(result.layout, saved.layout)

  // A tab that has slept or missed a save has just what a reload would, and so has one whose
  // cave is held or was replaced.
  spec has_missed = latest.stamp.number > seen.stamp.number + 1
  spec was_replaced = latest.stamp.is_replacement and latest.stamp != seen.stamp
  claim if has_slept or has_missed or was_replaced or not saved.layout.is_growing {
    identical(result, saved.fitted())
  }

  // No tab ends with a stalagmite that's lower than both its own and the saved one.
  claim every column: Int {
    result.floor.height(saved.layout, column)
      >= min(own.floor.height(saved.layout, column), saved.floor.height(saved.layout, column))
  }

  claim every cell: Cell {
    count = result.spires.count(saved.layout, cell)
    count == own.spires.count(saved.layout, cell) or count == saved.spires.count(saved.layout, cell)
  }

  (from, to) = (seen.cave.fitted(), latest.cave.fitted())

  // What's unsaved here can be merged only with the very next save of the same cave. It mustn't
  // move a stage that the player is keeping, either.
  is_next = latest.stamp == seen.stamp or latest.stamp == seen.stamp.next(:alteration)
  if has_slept or not is_next or not to.layout.is_growing { return to }
  own.merged(from, to)
}
