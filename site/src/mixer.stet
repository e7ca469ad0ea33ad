// Adds up one voice for each segment, at the moment when it arrives. There's no recording, echo or
// background noise.
import ./storm { Arrival, Storm }
import ./tone { Gain, tone_of }
import ./voices { Voice, Voices, voice_length }

pub type Ear = left | right

// How many samples pass from the flash until the last voice has died away.
pub fn length_of(storm: Storm) -> Size { storm.last().delay + voice_length }

// One ear's sum at each sample after the flash.
pub fn mix(storm: Storm, ear: Ear, voices: Voices) -> List<Int> {
  // Every sample is the sum of what each segment gives, counted once.
  claim every at in 0..result.size {
    result[at] == storm.arrivals.sum(arrival => share(arrival, at, storm, ear, voices))
  }

  claim result.size == length_of(storm)

  // No voice is cut short.
  claim every arrival in storm.arrivals { arrival.delay + voice_length <= result.size }
  claim result.size > storm.first().delay and result[storm.first().delay] > 0
  claim every at in 0..storm.first().delay { result[at] == 0 }

  spec start = storm.first().delay
  var track = List.filled(length_of(storm), 0)
  for done, arrival in storm.arrivals {
    invariant every at in 0..track.size {
      track[at] == storm.arrivals[..done].sum(heard => share(heard, at, storm, ear, voices))
    }

    invariant if done == 0 { track[start] == 0 } else { track[start] > 0 }

    tone = tone_of(arrival, storm)
    voice = voices.get(tone.dullness, pick: arrival.segment.from.x)
    add_voice(edit track, voice, if ear == :left { tone.left } else { tone.right }, arrival.delay)
  }

  track
}

// What one segment gives to one ear at one moment.
spec fn share(arrival: Arrival, at: Int, storm: Storm, ear: Ear, voices: Voices) -> Int {
  if at < arrival.delay or at >= arrival.delay + voice_length { return 0 }

  tone = tone_of(arrival, storm)
  voice = voices.get(tone.dullness, pick: arrival.segment.from.x)
  (if ear == :left { tone.left } else { tone.right }) * voice.samples[at - arrival.delay]
}

fn add_voice(edit track: [Int], voice: Voice, gain: Gain, start: Size) {
  require start + voice_length <= track.size
  claim every at in 0..track.size {
    track[at]
      == (old track)[at]
        + (if start <= at < start + voice_length { gain * voice.samples[at - start] } else { 0 })
  }

  for i, sample in voice.samples { track[start + i] += gain * sample }
}
