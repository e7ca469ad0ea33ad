// The shock of a nearby trunk or branch, which swells all that's heard for a moment. From beneath a
// bolt its segments are end on and come one at a time, so by themselves they'd only rumble.
import ./limiter { limited }
import ./storm { Storm, sample_rate, tenth_length }
import ./world { meter }

// The bang has faded out by here, which is still less than a second from the trunk.
const bang_range = 300 * meter

// No distant straight line comes near this.
const loudness_at_foot = 25_000

// No close strike's first second is quieter than this.
const least_loudness = 16_000

// A swell dies away in 0.6 seconds.
const swell_length = sample_rate * 6 / 10

// Some tenth of this second has a root mean square of 16,000 or more.
pub spec fn has_bang(second: [i16]) -> Bool {
  second.size == 16_000 and any tenth in 0..10 {
    second[tenth * 1_600..(tenth + 1) * 1_600].sum(sample => sample * sample)
      >= 1_600 * 16_000 * 16_000
  }
}

// It adds `percent` at the sample `start`, and less and less after that.
pub data Swell { start: Size, percent: Size }

// Makes it a sixteenth louder at its start.
pub fn Swell.grow(edit self) { @percent += (100 + @percent) / 16 }

// What becomes of the voices' sum at the sample `at`.
pub fn Swell.apply(self, sum: Int, at: Size) -> Int {
  // It hides no sound, and makes none of its own.
  claim result.sign() == sum.sign() and result.abs() >= sum.abs()
  claim if @percent == 0 or at < @start or at >= @start + 9_600 { result == sum }

  if at < @start or at - @start >= swell_length { return sum }

  remaining = swell_length - (at - @start)
  sum + sum * (@percent * remaining * remaining / (swell_length * swell_length)) / 100
}

// The least swell that makes the bang, to within a sixteenth. How the voices add up depends on the
// bolt's shape, so it's found by listening to each ear's first second. One that's loud enough
// already gets none.
pub fn swell_for(storm: Storm, left: [Int], right: [Int]) -> Swell {
  require left.size == sample_rate and right.size == sample_rate
  claim result.start == storm.first_drawn().delay
  claim if storm.first_drawn().distance >= 300 * 100 { result.percent == 0 }
  claim if storm.is_close() {
    has_bang(swelled(left, result)) or has_bang(swelled(right, result))
  }

  nearest = storm.first_drawn()
  wanted = loudness_at(nearest.distance)
  var swell = Swell { start: nearest.delay, percent: 0 }
  while loudness_in_either(swelled(left, swell), swelled(right, swell)) < wanted { swell.grow() }

  swell
}

// How loud the first second has to get, when the trunk or a branch is this near.
fn loudness_at(distance: Size) -> Size {
  claim if distance <= 150 * 100 { result >= 16_000 }
  claim if distance >= 300 * 100 { result == 0 }

  if distance >= bang_range { return 0 }

  loudness_at_foot - loudness_at_foot * distance * distance / (bang_range * bang_range)
}

// The samples that these sums make with this swell, and no damping.
pub fn swelled(sums: [Int], swell: Swell) -> List<i16> {
  claim result.size == sums.size
  claim every at, sum in sums { result[at] == limited(swell.apply(sum, at)) }

  List.filled_by(sums.size, at => limited(swell.apply(sums[at], at)))
}

// Whether either ear's first second is loud enough for a close strike.
pub fn is_heard(left: [i16], right: [i16]) -> Bool {
  require left.size == sample_rate and right.size == sample_rate
  claim if result { has_bang(left) or has_bang(right) }

  loudness_in_either(left, right) >= least_loudness
}

fn loudness_in_either(left: [i16], right: [i16]) -> Size {
  require left.size == sample_rate and right.size == sample_rate

  max(loudness_of(left), loudness_of(right))
}

// The root mean square of the loudest tenth.
fn loudness_of(second: [i16]) -> Size {
  require second.size == sample_rate
  claim if result >= 16_000 { has_bang(second) }

  var most = 0
  for tenth in 0..10 {
    samples = second[tenth * tenth_length..(tenth + 1) * tenth_length]
    most = max(most, samples.sum(sample => Int(sample) * sample))
  }

  (most / tenth_length).isqrt()
}
