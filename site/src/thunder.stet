// Adds up one voice for each segment, at the moment when it arrives. There's no recording, echo or
// background noise. It's all whole numbers, so the claims hold for every sample.
import ./loudness { Gain, tone_of }
import ./storm { Arrival, Storm }
import ./voices { Voice, Voices, voice_length }

pub type Ear = left | right

pub const full_scale = 32_767

// A sum of this size comes out at half of the full scale.
const half_loud = 7_500_000

// Each track begins at the flash, so the wait for the thunder is silence in the track itself.
pub data Thunder { left: List<i16>, right: List<i16> } where left.size == right.size

pub fn Thunder.of(storm: Storm, voices: Voices) -> Thunder {
  claim result.left == mix(storm, :left, voices).map(limited)
  claim result.right == mix(storm, :right, voices).map(limited)

  // Both ears hear nothing until the nearest segment arrives, and hear it at that very sample.
  claim begins_at(result.left, storm.first().delay) and begins_at(result.right, storm.first().delay)

  // A close strike is a bang, whatever its shape.
  claim if storm.is_close() { opens_at(result.left, 16_000) or opens_at(result.right, 16_000) }

  // The picture runs for this long, and then the speaker is hushed.
  claim result.left.size == length_of(storm) and result.right.size == length_of(storm)

  Thunder {
    left: mix(storm, :left, voices).map(limited),
    right: mix(storm, :right, voices).map(limited),
  }
}

spec fn begins_at(track: [i16], start: Int) -> Bool {
  0 <= start < track.size and track[start] > 0 and every at in 0..start { track[at] == 0 }
}

// Some tenth of the first second has a root mean square of `loudness` or more.
spec fn opens_at(track: [i16], loudness: Int) -> Bool {
  track.size >= 16_000
    and any tenth in 0..10 {
      track[tenth * 1_600..(tenth + 1) * 1_600].sum(sample => sample * sample)
        >= 1_600 * loudness * loudness
    }
}

// How many samples pass from the flash until the last voice has died away.
pub fn length_of(storm: Storm) -> Size { storm.last().delay + voice_length }

fn mix(storm: Storm, ear: Ear, voices: Voices) -> List<Int> {
  // Every sample is the sum of what each segment gives, counted once.
  claim every at in 0..result.size {
    result[at] == storm.arrivals.sum(arrival => share(arrival, at, storm, ear, voices))
  }

  claim result.size == length_of(storm)

  // No voice is cut short.
  claim every arrival in storm.arrivals { arrival.delay + voice_length <= result.size }
  claim result.size > storm.first().delay and result[storm.first().delay] > 0
  claim every at in 0..storm.first().delay { result[at] == 0 }

  spec start = storm.first().delay
  var track = List.filled(length_of(storm), 0)
  for done, arrival in storm.arrivals {
    invariant every at in 0..track.size {
      track[at] == storm.arrivals[..done].sum(heard => share(heard, at, storm, ear, voices))
    }

    invariant if done == 0 { track[start] == 0 } else { track[start] > 0 }

    tone = tone_of(arrival, storm)
    voice = voices.get(tone.dullness, pick: arrival.segment.from.x)
    add_voice(edit track, voice, if ear == :left { tone.left } else { tone.right }, arrival.delay)
  }

  track
}

// What one segment gives to one ear at one moment.
spec fn share(arrival: Arrival, at: Int, storm: Storm, ear: Ear, voices: Voices) -> Int {
  if at < arrival.delay or at >= arrival.delay + voice_length { return 0 }

  tone = tone_of(arrival, storm)
  voice = voices.get(tone.dullness, pick: arrival.segment.from.x)
  (if ear == :left { tone.left } else { tone.right }) * voice.samples[at - arrival.delay]
}

fn add_voice(edit track: [Int], voice: Voice, gain: Gain, start: Size) {
  require start + voice_length <= track.size
  claim every at in 0..track.size {
    track[at]
      == (old track)[at]
        + (if start <= at < start + voice_length { gain * voice.samples[at - start] } else { 0 })
  }

  for i, sample in voice.samples { track[start + i] += gain * sample }
}

// Scales a sum to a sample. The loudest are squeezed, so that a crack of any size never wraps
// round.
fn limited(sum: Int) -> i16 {
  claim result.sign() == sum.sign()

  // Up to half of the full scale it only scales, to within one step.
  claim if sum.abs() <= half_loud {
    (result * 2 * half_loud - sum * 32_767).abs() < 2 * half_loud
  }

  size = if sum.abs() <= half_loud {
    (sum.abs() * full_scale).ceil_div(2 * half_loud)
  } else {
    full_scale - full_scale * half_loud / 2 / sum.abs()
  }

  i16(sum.sign() * size)
}

// Past that, a greater sum is still never quieter.
pub proof fn limiting_keeps_order(less: Int, more: Int) {
  require -Int.max_value() <= less <= more

  claim limited(less) <= limited(more)
}
