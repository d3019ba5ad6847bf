// Chooses the sound that each strike makes. All of them are in the scale of the cave's mineral.
import ../rules/cavern { Cell }
import ../rules/hollows
import ../rules/layout { Layout }
import ../rules/tuning { Note }
import ../rules/water { Strike }
import ./synth { Timbre }

// `pan` runs from -1 in the left ear to 1 in the right. `source` says what's sounding, and is the
// same cell for all the stones of a body.
pub data Sound { timbre: Timbre, note: Note, loudness: F64, pan: F64, source: Cell }

pub fn sound_of(strike: Strike, layout: Layout) -> Sound {
  claim if strike.impact == :ring { result.note == hollows.note_at(layout, strike.cell) }
  claim (result.timbre == :bell) == (strike.impact == :ring)
  claim if strike.impact == :ring { hollows.body_at(layout, strike.cell).has(result.source) }
  claim 0.1 <= result.loudness <= 0.5

  (cell, mineral) = (strike.cell, layout.mineral)

  // Neighboring columns are two steps of the scale apart, so the floor has a tune of its own.
  floor_step = 1 + (2 * cell.column).floor_mod(5)
  (timbre, note, loudness) = match strike.impact {
    :ring => (Timbre.bell, hollows.note_at(layout, cell), 0.5)
    :ledge => (Timbre.tick, mineral.note(floor_step) + 12, 0.13)
    :fill(level) => (Timbre.gulp, mineral.note(10 - level), 0.22)
    :tip(_) => (Timbre.knock, mineral.note(11), 0.42)
    :pool => (Timbre.plink, mineral.note(floor_step + 2) + 12, 0.28)
    :stalagmite(height) => (Timbre.chime, mineral.note(floor_step + 1 + height) + 12, 0.26)
    :crumble => (Timbre.patter, mineral.note(floor_step) + 12, 0.18)
  }

  pan = 0.8 * F64(cell.column) / F64(layout.cavern.reach)
  source = if strike.impact == :ring { top_of_body(layout, cell) } else { cell }
  Sound { timbre, note, loudness, pan, source }
}

fn top_of_body(layout: Layout, cell: Cell) -> Cell {
  body = hollows.body_at(layout, cell)
  body.min_by(stone => (stone.row, stone.column)) else panic("a body has its own cell")
}
