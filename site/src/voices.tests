fn energy(samples: [i16]) -> F64 { F64(samples.sum(sample => Int(sample) * sample)) }

// How fast the wave moves for its size, which is more for a higher sound.
fn sharpness(voice: Voice) -> F64 {
  changes = List.filled_by(voice_length - 1, i => voice.samples[i + 1] - voice.samples[i])
  energy(changes) / energy(voice.samples)
}

// Each take has a snap of its own width, so it's the takes together that get duller.
test "each dullness sounds duller than the one before" {
  voices = Voices()
  totals = List.filled_by(dullest + 1, dullness => {
    [0, 1, 2, 3].sum(pick => sharpness(voices.get(dullness, pick)))
  })

  expect every dullness in 1..=dullest { totals[dullness] < totals[dullness - 1] }
}

// The claims only say that a voice's first sample isn't silent.
test "no two voices are alike, and each is loud enough to count" {
  voices = Voices().all
  expect Set.of(voices.map(voice => voice.samples)).size == 32
  expect voices.all(voice => 1.0 < energy(voice.samples) / 30_000.0.powi(2) < 4.0)
}
