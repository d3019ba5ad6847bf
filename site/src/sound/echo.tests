const rate = 16_000.0

fn energy(samples: [F32]) -> F64 {
  var total = 0.0
  for sample in samples { total += F64(sample) * F64(sample) }
  total
}

// The first tenth of a second after which under a thousandth of the energy is still to come.
fn tenths_until_quiet(cavern: Cavern, ear: Ear) -> Int {
  samples = impulse_response(cavern, ear, rate)
  quiet = energy(samples) / 1000.0
  var tenths = 0
  while energy(samples[tenths * 1600..]) > quiet { tenths += 1 }
  tenths
}

test "each larger cavern's echo is heard for longer" {
  ear = each(Ear.left, Ear.right)
  lengths = Cavern.all.map(cavern => tenths_until_quiet(cavern, ear))
  for index in 1..lengths.size { expect lengths[index - 1] < lengths[index] }
}

test "an echo is as long as the page says, and softer than the sound that caused it" {
  cavern = Cavern.all[each(0..5)]
  samples = impulse_response(cavern, :left, rate)
  expect samples.size == 16 * cavern.echo_ms
  expect 0.05 < energy(samples) < 0.5
}

test "the two ears hear different echoes" {
  expect impulse_response(:nook, :left, rate)[1000] != impulse_response(:nook, :right, rate)[1000]
}
