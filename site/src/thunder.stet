// A storm's thunder. The mixer adds up its voices, and their sums are then shaped into samples.
// It's all whole numbers, so the claims hold for every sample.
import ./bang { has_bang }
import ./damper { is_flattened }
import ./mixer { length_of, mix }
import ./shaping { shaping_for, track_of }
import ./storm { Storm }
import ./voices { Voices }

// Each track begins at the flash, so the wait for the thunder is silence in the track itself.
pub data Thunder { left: List<i16>, right: List<i16> } where left.size == right.size

pub fn Thunder.of(storm: Storm, voices: Voices) -> Thunder {
  spec sums = (mix(storm, :left, voices), mix(storm, :right, voices))
  spec chosen = shaping_for(storm, sums.0, sums.1)
  claim result.left == track_of(sums.0, chosen) and result.right == track_of(sums.1, chosen)

  // Both ears hear nothing until the nearest segment arrives, and hear it at that very sample.
  claim begins_at(result.left, storm.first().delay) and begins_at(result.right, storm.first().delay)

  // A close strike is a bang, whatever its shape.
  claim if storm.is_close() {
    has_bang(result.left[..16_000]) or has_bang(result.right[..16_000])
  }

  // No sample is at the full scale, however much arrives at once.
  claim every sample in result.left + result.right { sample.abs() < 32_767 }

  // Nor is either ear's wave flattened short of it.
  claim not is_flattened(result.left) and not is_flattened(result.right)

  // The picture runs for this long, and then the speaker is hushed.
  claim result.left.size == length_of(storm) and result.right.size == length_of(storm)

  (left, right) = (mix(storm, :left, voices), mix(storm, :right, voices))
  shaping = shaping_for(storm, left, right)
  Thunder { left: track_of(left, shaping), right: track_of(right, shaping) }
}

spec fn begins_at(track: [i16], start: Int) -> Bool {
  0 <= start < track.size and track[start] > 0 and every at in 0..start { track[at] == 0 }
}
