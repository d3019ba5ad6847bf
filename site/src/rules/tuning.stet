// Turns the size of a hollow into a note.
import json { Json }

// A note's MIDI number, which counts semitones. Middle C is 60.
pub type Note = Int

const highest_note = 81

// A hollow that's any larger keeps this one's note, which is about as low as small headphones go.
pub const deepest_size = 18

// Each mineral has a scale of five notes, so that whatever the drips play together sounds well.
// `steps` has each note's distance below A, in semitones.
pub table Mineral | title: Str  | mood: Str | steps: [Int; 5] {
  moonstone       | "Moonstone" | "calm"    | [0, 2, 5, 7, 9]
  amber           | "Amber"     | "warm"    | [0, 3, 5, 7, 10]
  jade            | "Jade"      | "dreamy"  | [0, 2, 3, 7, 9]
  amethyst        | "Amethyst"  | "wistful" | [0, 4, 5, 9, 10]
}

Mineral is Json

// Each unit of size is one step down the scale.
pub fn Mineral.note(self, size: Int) -> Note {
  claim 39 <= result <= 81

  depth = size.clamp(1, deepest_size) - 1
  highest_note - 12 * (depth / 5) - @steps[depth % 5]
}

pub proof fn larger_is_deeper(mineral: Mineral, small: Int, large: Int) {
  claim if small <= large { mineral.note(large) <= mineral.note(small) }
  claim if 1 <= small < large and small < 18 { mineral.note(large) < mineral.note(small) }
}

const note_names: List<Text> = ["C", "C♯", "D", "D♯", "E", "F", "F♯", "G", "G♯", "A", "A♯", "B"]

pub fn note_name(note: Note) -> Text { "{note_names[note.floor_mod(12)]}{note.floor_div(12) - 1}" }

pub fn hertz(note: Note) -> F64 { 440.0 * (F64(note - 69) / 12.0).exp2() }
