// Turns the mixer's sums into tracks. They're turned up for a bang, turned down where they would be
// flattened, and then limited. Both ears are shaped alike.
import ./bang { Swell, has_bang }
import ./damper { Damper, is_flattened }
import ./limiter { limited }
import ./storm { Storm, sample_rate }

pub data Shaping { swell: Swell, damper: Damper = Damper() }

// Most thunders only get their swell. A flattened one is then damped until it's no flatter than an
// ordinary close strike, and swelled again if that takes its bang away.
pub fn shaping_for(storm: Storm, left: [Int], right: [Int]) -> Shaping {
  require left.size >= sample_rate and right.size >= sample_rate
  claim result.swell.start == storm.first_drawn().delay
  claim if storm.first_drawn().distance >= 300 * 100 { result.swell.percent == 0 }
  claim if storm.is_close() {
    has_bang(track_of(left, result)[..16_000]) or has_bang(track_of(right, result)[..16_000])
  }

  claim not is_flattened(track_of(left, result)) and not is_flattened(track_of(right, result))

  spec undamped = Shaping { swell: bang.swell_for(storm, left[..16_000], right[..16_000]) }
  claim result == undamped
    or is_flattened(track_of(left, undamped))
    or is_flattened(track_of(right, undamped))

  (left_second, right_second) = (left[..sample_rate], right[..sample_rate])
  var shaping = Shaping { swell: bang.swell_for(storm, left_second, right_second) }

  // Until it's damped, a track begins with just the second that the swell was found for.
  proof undamped_start(left, shaping)
  proof undamped_start(right, shaping)
  if not damper.is_needed(track_of(left, shaping), track_of(right, shaping)) { return shaping }

  loop {
    (left_track, right_track) = (track_of(left, shaping), track_of(right, shaping))
    flat = damper.tenths_to_lower(left_track, right_track)
    if not flat.is_empty() {
      shaping.damper.lower(flat)
    } else if storm.is_close()
        and not bang.is_heard(left_track[..sample_rate], right_track[..sample_rate]) {
      shaping.swell.grow()
    } else {
      return shaping
    }
  }
}

proof fn undamped_start(sums: [Int], shaping: Shaping) {
  require sums.size >= 16_000 and shaping.damper.is_idle()
  claim if track_of(sums, shaping) returns track {
    if bang.swelled(sums[..16_000], shaping.swell) returns second { track[..16_000] == second }
  }
}

pub fn track_of(sums: [Int], shaping: Shaping) -> List<i16> {
  claim result.size == sums.size
  claim every at, sum in sums { result[at] == limited(shaping.apply(sum, at)) }

  List.filled_by(sums.size, at => limited(shaping.apply(sums[at], at)))
}

fn Shaping.apply(self, sum: Int, at: Size) -> Int { @damper.apply(@swell.apply(sum, at), at) }
