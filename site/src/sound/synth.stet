// Makes the samples of each sound, as a few sine waves that die away at their own rates.
import math { tau }
import ../rules/tuning { Note, hertz }

// Nothing in the cave is bright enough to need more.
pub const sample_rate = 24_000.0

// `bend` is how far flat a sound starts, as a share of its pitch. A bubble's pitch rises as it
// nears the surface, and that's most of what makes a drip sound wet.
pub table Timbre | bend: F64 {
  bell           | 0.0
  chime          | 0.0
  plink          | 0.42
  gulp           | 0.3
  tick           | 0.1
  knock          | -0.12
  patter         | 0.0
}

// `ratio` multiplies the note's pitch, and `decay` is the seconds in which it falls to 1/e. It
// starts after `delay` seconds.
data Partial { ratio: F64, level: F64, decay: F64, delay: F64 = 0.0 }

fn partial(ratio: F64, level: F64, decay: F64) -> Partial { Partial { ratio, level, decay } }

fn partials_of(timbre: Timbre, pitch: F64) -> List<Partial> {
  match timbre {
    :bell => bell_partials(pitch)
    :chime => [partial(1.0, 0.7, 0.22), partial(2.76, 0.16, 0.08), partial(5.4, 0.06, 0.02)]
    :plink => [partial(1.0, 0.85, 0.045), partial(2.0, 0.1, 0.012)]
    :gulp => [partial(1.0, 0.8, 0.055), partial(2.0, 0.15, 0.025)]
    :tick => [partial(1.0, 0.5, 0.012), partial(1.59, 0.3, 0.007), partial(2.71, 0.2, 0.004)]
    :knock => [partial(1.0, 0.6, 0.07), partial(2.57, 0.27, 0.03), partial(4.9, 0.12, 0.012)]
    :patter => grains
  }
}

// Bits of a stalagmite, which land at uneven times and ever more faintly.
const grains: List<Partial> = [
  Partial { ratio: 1.0, level: 0.6, decay: 0.008 },
  Partial { ratio: 1.71, level: 0.45, decay: 0.005, delay: 0.04 },
  Partial { ratio: 0.77, level: 0.55, decay: 0.009, delay: 0.095 },
  Partial { ratio: 1.33, level: 0.4, decay: 0.006, delay: 0.125 },
  Partial { ratio: 2.09, level: 0.3, decay: 0.004, delay: 0.2 },
  Partial { ratio: 0.91, level: 0.27, decay: 0.007, delay: 0.26 },
  Partial { ratio: 1.52, level: 0.18, decay: 0.005, delay: 0.37 },
  Partial { ratio: 1.87, level: 0.12, decay: 0.004, delay: 0.5 },
]

// A deep hollow rings for longer, and has stronger overtones so that small headphones carry it. The
// second partial is slightly sharp, and beats slowly against the first, as in a singing bowl.
fn bell_partials(pitch: F64) -> List<Partial> {
  depth = (880.0 / pitch).pow(0.4)
  decay = 0.42 * depth
  [
    partial(1.0, 0.5, decay),
    partial(1.0 + 1.3 / pitch, 0.1, decay),
    partial(2.0, 0.08 * depth, decay * 0.5),
    partial(3.0, 0.02 * depth, decay * 0.3),
    partial(4.02, 0.025 * depth, decay * 0.15),
    partial(6.7, 0.04, 0.015),
  ]
}

// After seven decay times a partial is 60 dB down, and can stop without a click.
fn Partial.length(self) -> Int { (7.0 * @decay * sample_rate).to_int_clamped() }

pub fn samples_of(timbre: Timbre, note: Note) -> List<F32> {
  var samples = List<F32>()
  for part in partials_of(timbre, hertz(note)) {
    start = (part.delay * sample_rate).to_int_clamped()
    samples.grow_by(max(start + part.length() - samples.size, 0), 0.0)
    add_partial(edit samples[start..], part, hertz(note), timbre.bend)
  }

  samples
}

const attack_seconds = 0.003
const bend_seconds = 0.02

fn add_partial(edit samples: [F32], part: Partial, pitch: F64, first_bend: F64) {
  step = tau * pitch * part.ratio / sample_rate
  fading = (-1.0 / (part.decay * sample_rate)).exp()
  unbending = (-1.0 / (bend_seconds * sample_rate)).exp()
  var angle = 0.0, level = part.level, bend = first_bend
  for index in 0..part.length() {
    attack = min(F64(index) / (attack_seconds * sample_rate), 1.0)
    samples[index] += F32(attack * level * angle.sin())
    angle += step * (1.0 - bend)
    level *= fading
    bend *= unbending
  }
}
