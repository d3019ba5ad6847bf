// Counts the waves in the first second.
fn measured_pitch(samples: [F32]) -> F64 {
  var waves = 0.0
  for index in 1..24_000 {
    if samples[index - 1] <= 0.0 and samples[index] > 0.0 { waves += 1.0 }
  }

  waves
}

test "a hollow rings at its note's pitch" {
  (note, pitch) = each((81, 880.0), (69, 440.0), (55, 196.0), (40, 82.4))
  expect measured_pitch(samples_of(:bell, note)).is_near(pitch, 1.0)
}

test "a deeper hollow rings for longer" {
  expect samples_of(:bell, 45).size > 2 * samples_of(:bell, 81).size
}

test "every sound can be heard, doesn't clip, and starts and ends without a click" {
  samples = samples_of(Timbre.all[each(0..7)], each(39, 88))
  expect samples.any(sample => sample > 0.25) and samples.all(sample => sample.abs() < 1.0)
  expect samples[0] == 0.0 and samples[samples.size - 1].abs() < 0.001
}

test "a patter is a string of grains, with quiet between them" {
  is_loud = samples_of(:patter, 88).chunks(120).map(moment => moment.any(sample => sample > 0.04))
  var starts = 0
  for index, loud in is_loud {
    if loud and (index == 0 or not is_loud[index - 1]) { starts += 1 }
  }

  expect starts == 8
}
