// How often the wave crosses zero in its first tenth of a second, which rises with its pitch.
fn crossings(wave: [F32]) -> Int {
  var count = 0
  for at in 1..sample_rate / 10 {
    if (wave[at - 1] < 0.0) != (wave[at] < 0.0) { count += 1 }
  }

  count
}

test "a stroke is loud at once, and starts and ends without a click" {
  for drum in Drum.all {
    wave = stroke(drum)
    expect wave[..sample_rate / 200].any(sample => sample.abs() > 0.1)
    expect wave[0] == 0.0 and wave[wave.size - 1].abs() < 0.0001
  }
}

test "each drum is well above the one before it" {
  pitches = Drum.all.map(drum => crossings(stroke(drum)))
  for at in 1..pitches.size { expect pitches[at] * 10 > pitches[at - 1] * 14 }
}

test "all five drums and the tick don't clip when they fall together" {
  var mix = List.filled(sample_rate, F32(0.0))
  for wave in Drum.all.map(stroke) + [tick()] {
    for at, sample in wave { mix[at] += sample }
  }

  expect mix.all(sample => sample.abs() < 1.0)
}
