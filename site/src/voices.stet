// The sound of a single segment. It's a snap, which is the shock wave of the heated air, and then a
// low roll that dies away. There are bright voices and dull ones.
import math { tau }
import random { Rng }
import ./storm { sample_rate, seconds }

// Three quarters of a second.
pub const voice_length = sample_rate * 3 / 4

pub const dullest = 7
pub type Dullness = Int where 0 <= it <= dullest

// Each dullness comes in several takes, since many copies of one noise would ring like a pipe.
const takes = 4

pub type Voice { pub readonly samples: List<i16>, dullness: Dullness, take_number: Int }
  // A voice is heard from its very first sample, so it adds no delay of its own.
  claim @samples.size == voice_length and @samples[0] > 0

pub type Voices { all: List<Voice> }
  claim @all.size == (dullest + 1) * takes
  claim every i, voice in @all {
    voice.dullness == i / takes and voice.take_number == i % takes
  }

pub fn Voices.new() -> Voices {
  Voices {
    all: List.filled_by((dullest + 1) * takes, index => Voice(index / takes, index % takes)),
  }
}

// Any number will do for `pick`, which chooses among the takes.
pub fn Voices.get(self, dullness: Dullness, pick: Int) -> read Voice {
  claim result.dullness == dullness and result.take_number == pick.floor_mod(takes)

  @all[dullness * takes + pick.floor_mod(takes)]
}

fn Voice.new(dullness: Dullness, take_number: Int) -> Voice {
  claim result.dullness == dullness and result.take_number == take_number

  var rng = random.new(dullness * takes + take_number)
  snap = with_energy(snap_of(F64(dullness), edit rng), 0.78.powi(dullness))
  roll = with_energy(roll_of(F64(dullness), edit rng), 0.9 + 0.25 * F64(dullness))
  var samples = List.filled_by(
    voice_length,
    i => i16(((snap[i] + roll[i]) * 30_000.0).to_int_clamped(-32_000, 32_000)),
  )

  samples[0] = max(samples[0], 1)
  Voice { samples, dullness, take_number }
}

// The pressure jumps up, falls to as far below, and jumps back, like the letter N. A hiss follows.
fn snap_of(dullness: F64, edit rng: Rng) -> List<F64> {
  width = (0.003 + 0.0016 * dullness) * (0.7 + 0.6 * rng.float())
  hiss_time = 0.014 + 0.007 * dullness
  var wave = List<F64>()
  for i in 0..voice_length {
    time = seconds(i)
    shock = if time < width { 1.0 - 2.0 * time / width } else { 0.0 }
    wave.push(shock + 0.9 * noise(edit rng) * (-time / hiss_time).exp())
  }

  muffled(wave, cutoff: 4_400.0 * 0.68.pow(dullness))
}

fn roll_of(dullness: F64, edit rng: Rng) -> List<F64> {
  var wave = List<F64>()
  for i in 0..voice_length {
    remaining = 1.0 - F64(i) / F64(voice_length)
    wave.push(noise(edit rng) * remaining.powi(3))
  }

  // What's too low to hear is taken out, since it would only use up the speaker's range.
  low = muffled(wave, cutoff: 260.0 - 16.0 * dullness)
  too_low = muffled(low, cutoff: 28.0)
  List.filled_by(voice_length, i => low[i] - too_low[i])
}

fn noise(edit rng: Rng) -> F64 { 2.0 * rng.float() - 1.0 }

// A two-pole low-pass filter. `cutoff` is in hertz.
fn muffled(wave: [F64], cutoff: F64) -> List<F64> {
  rate = 1.0 - (-tau * cutoff / F64(sample_rate)).exp()
  var once = 0.0, twice = 0.0, output = List<F64>()
  for sample in wave {
    once += (sample - once) * rate
    twice += (once - twice) * rate
    output.push(twice)
  }

  output
}

fn with_energy(wave: [F64], energy: F64) -> List<F64> {
  scale = (energy / math.dot(wave, wave)).sqrt()
  wave.map(sample => sample * scale)
}
