// Makes the cavern's answer to a single click, with which the browser then echoes every sound.
import math { tau }
import ../rules/cavern { Cavern }

// Each ear gets different noise, which is what makes the cave sound wide.
pub table Ear | seed: Int {
  left        | 20_231
  right       | 7_919_357
}

// How loud the wash of sound and the distinct repeats are, beside the sound that caused them.
const wash_level = 0.55
const repeat_level = 0.42

pub fn impulse_response(cavern: Cavern, ear: Ear, sample_rate: F64) -> List<F32> {
  length = (F64(cavern.echo_ms) / 1000.0 * sample_rate).to_int_clamped()
  var samples = wash(length, ear)

  // Sound takes a whole number of ticks to come back from a wall, so the repeats keep time.
  round_trip = (0.1 * F64(cavern.reach) * sample_rate).to_int_clamped(1)
  first = if ear == :left { round_trip } else { 2 * round_trip }
  for index in first..length by 2 * round_trip { samples[index] += repeat_level }

  // A moment's silence before the wash keeps each drip distinct.
  samples[..round_trip / 12].fill(0.0)
  fade(samples, sample_rate)
}

// White noise, at the level that gives every cavern's wash the same energy once it has faded.
fn wash(length: Int, ear: Ear) -> List<F64> {
  level = wash_level * (6.0 * F64(1000).ln() / F64(length)).sqrt()

  // This is Lehmer's generator, whose numbers are small enough to be quick in a browser.
  modulus = 2_147_483_647
  var state = ear.seed
  List.filled_by(length, _ => {
    state = state * 48_271 % modulus
    level * (2.0 * F64(state) / F64(modulus) - 1.0)
  })
}

// Fades by 60 dB from start to end. Rock soaks up high notes first, so it gets darker as it goes.
fn fade(samples: [F64], sample_rate: F64) -> List<F32> {
  fading = F64(0.001).pow(1.0 / F64(samples.size))
  darkening = F64(0.2).pow(1.0 / F64(samples.size))
  var level = 1.0, filtered = 0.0, brightness = 1.0 - (-tau * 3600.0 / sample_rate).exp()
  samples.map(sample => {
    filtered += brightness * (sample - filtered)
    level *= fading
    brightness *= darkening
    F32(level * filtered)
  })
}
