// A storm's thunder. The mixer adds up its voices, and their sums are then shaped into samples.
// It's all whole numbers, so the claims hold for every sample.
import ./bang { Swell }
import ./damper { Damper }
import ./limiter { limited }
import ./mixer { length_of, mix }
import ./storm { Storm, sample_rate, tenth_length }
import ./voices { Voices }

// How the sum is turned up for a bang, and down where it would be flattened.
data Shaping { swell: Swell, damper: Damper = Damper() }

// Each track begins at the flash, so the wait for the thunder is silence in the track itself.
pub data Thunder { left: List<i16>, right: List<i16> } where left.size == right.size

pub fn Thunder.of(storm: Storm, voices: Voices) -> Thunder {
  spec sums = (mix(storm, :left, voices), mix(storm, :right, voices))
  spec chosen = shaping_for(storm, sums.0, sums.1)
  claim result.left == track_of(sums.0, chosen) and result.right == track_of(sums.1, chosen)

  // Both ears hear nothing until the nearest segment arrives, and hear it at that very sample.
  claim begins_at(result.left, storm.first().delay) and begins_at(result.right, storm.first().delay)

  // A close strike is a bang, whatever its shape.
  claim if storm.is_close() {
    has_bang(result.left[..16_000]) or has_bang(result.right[..16_000])
  }

  // No sample is at the full scale, however much arrives at once.
  claim every sample in result.left + result.right { sample.abs() < 32_767 }

  // Nor is either ear's wave flattened short of it.
  claim not is_flattened(result.left) and not is_flattened(result.right)

  // The picture runs for this long, and then the speaker is hushed.
  claim result.left.size == length_of(storm) and result.right.size == length_of(storm)

  (left, right) = (mix(storm, :left, voices), mix(storm, :right, voices))
  shaping = shaping_for(storm, left, right)
  thunder = Thunder { left: track_of(left, shaping), right: track_of(right, shaping) }

  // The bang was found from the first second by itself, which is the same in the whole track.
  prove if storm.is_close() {
    has_bang(track_of(left[..16_000], shaping)) or has_bang(track_of(right[..16_000], shaping))
  }

  prove if track_of(left[..16_000], shaping) returns second { thunder.left[..16_000] == second }
  prove if track_of(right[..16_000], shaping) returns second { thunder.right[..16_000] == second }
  thunder
}

spec fn begins_at(track: [i16], start: Int) -> Bool {
  0 <= start < track.size and track[start] > 0 and every at in 0..start { track[at] == 0 }
}

// Some tenth of this second has a root mean square of 16,000 or more.
spec fn has_bang(second: [i16]) -> Bool {
  second.size == 16_000 and any tenth in 0..10 {
    second[tenth * 1_600..(tenth + 1) * 1_600].sum(sample => sample * sample)
      >= 1_600 * 16_000 * 16_000
  }
}

spec fn is_flattened(track: [i16]) -> Bool {
  any tenth in 0..track.size.ceil_div(1_600) { is_flat_in(track, tenth) }
}

// Over half of this tenth of a second's samples are above 90% of the track's peak.
spec fn is_flat_in(track: [i16], tenth: Int) -> Bool {
  peak = track.map(sample => Int(sample).abs()).max() else 0
  samples = track[tenth * 1_600..min((tenth + 1) * 1_600, track.size)]
  2 * samples.count(sample => 10 * Int(sample).abs() > 9 * peak) > samples.size
}

// Most thunders only get their swell. A flattened one is then damped until it's no flatter than an
// ordinary close strike, and swelled again if that takes its bang away.
fn shaping_for(storm: Storm, left: [Int], right: [Int]) -> Shaping {
  require left.size >= sample_rate and right.size >= sample_rate
  claim result.swell.start == storm.first_drawn().delay
  claim if storm.first_drawn().distance >= 300 * 100 { result.swell.percent == 0 }
  claim if storm.is_close() {
    has_bang(track_of(left[..16_000], result)) or has_bang(track_of(right[..16_000], result))
  }

  claim not is_flattened(track_of(left, result)) and not is_flattened(track_of(right, result))

  spec undamped = Shaping { swell: swell_for(storm, left[..16_000], right[..16_000]) }
  claim result == undamped
    or is_flattened(track_of(left, undamped))
    or is_flattened(track_of(right, undamped))

  (left_second, right_second) = (left[..sample_rate], right[..sample_rate])
  var shaping = Shaping { swell: swell_for(storm, left_second, right_second) }
  if flat_in_either(left, right, shaping, one_in: 2).is_empty() { return shaping }

  loop {
    flat = flat_in_either(left, right, shaping, one_in: 3)
    if not flat.is_empty() {
      shaping.damper.lower(flat)
    } else if storm.is_close()
        and loudness_in_either(left_second, right_second, shaping) < bang.least_loudness {
      shaping.swell.grow()
    } else {
      return shaping
    }
  }
}

fn flat_in_either(left: [Int], right: [Int], shaping: Shaping, one_in: Size) -> List<Int> {
  flat_tenths(track_of(left, shaping), one_in) + flat_tenths(track_of(right, shaping), one_in)
}

// The tenths in which more than one sample in so many is near the track's peak.
fn flat_tenths(track: [i16], one_in: Size) -> List<Int> {
  claim if one_in >= 2 and result.is_empty() { not is_flattened(track) }
  claim if one_in == 2 and not result.is_empty() { is_flattened(track) }

  peak = track.map(sample => Int(sample).abs()).max() else 0
  var flat = List<Int>()
  for tenth in 0..track.size.ceil_div(tenth_length) {
    invariant if one_in >= 2 and flat.is_empty() {
      every earlier in 0..tenth { not is_flat_in(track, earlier) }
    }

    invariant if one_in == 2 and not flat.is_empty() { is_flattened(track) }

    samples = track[tenth * tenth_length..min((tenth + 1) * tenth_length, track.size)]
    near_peak = samples.count(sample => 10 * Int(sample).abs() > 9 * peak)
    if one_in * near_peak > samples.size { flat.push(tenth) }
  }

  flat
}

// The least swell that makes the bang, to within a sixteenth. How the voices add up depends on the
// bolt's shape, so it's found by listening to each ear's first second. One that's loud enough
// already gets none.
fn swell_for(storm: Storm, left: [Int], right: [Int]) -> Swell {
  require left.size == sample_rate and right.size == sample_rate
  claim result.start == storm.first_drawn().delay
  claim if storm.first_drawn().distance >= 300 * 100 { result.percent == 0 }
  claim if storm.is_close() {
    has_bang(track_of(left, Shaping { swell: result }))
      or has_bang(track_of(right, Shaping { swell: result }))
  }

  nearest = storm.first_drawn()
  wanted = bang.loudness_at(nearest.distance)
  var swell = Swell { start: nearest.delay, percent: 0 }
  while loudness_in_either(left, right, Shaping { swell }) < wanted { swell.grow() }

  swell
}

fn loudness_in_either(left: [Int], right: [Int], shaping: Shaping) -> Size {
  require left.size == sample_rate and right.size == sample_rate

  max(loudness_of(track_of(left, shaping)), loudness_of(track_of(right, shaping)))
}

// The root mean square of the loudest tenth.
fn loudness_of(second: [i16]) -> Size {
  require second.size == sample_rate
  claim if result >= 16_000 { has_bang(second) }

  var most = 0
  for tenth in 0..10 {
    samples = second[tenth * tenth_length..(tenth + 1) * tenth_length]
    most = max(most, samples.sum(sample => Int(sample) * sample))
  }

  (most / tenth_length).isqrt()
}

fn track_of(sums: [Int], shaping: Shaping) -> List<i16> {
  claim result.size == sums.size
  claim every at, sum in sums { result[at] == limited(shaping.apply(sum, at)) }

  List.filled_by(sums.size, at => limited(shaping.apply(sums[at], at)))
}

fn Shaping.apply(self, sum: Int, at: Size) -> Int { @damper.apply(@swell.apply(sum, at), at) }
