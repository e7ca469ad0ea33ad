// The shock of a nearby trunk or branch, which swells all that's heard for a moment. From beneath a
// bolt its segments are end on and come one at a time, so by themselves they'd only rumble.
import ./storm { sample_rate }
import ./world { meter }

// The bang has faded out by here, which is still less than a second from the trunk.
const bang_range = 300 * meter

// No distant straight line comes near this.
const loudness_at_foot = 25_000

// No close strike's first second is quieter than this.
pub const least_loudness = 16_000

// A swell dies away in 0.6 seconds.
const swell_length = sample_rate * 6 / 10

// How loud the first second has to get, when the trunk or a branch is this near.
pub fn loudness_at(distance: Size) -> Size {
  claim if distance <= 150 * 100 { result >= 16_000 }
  claim if distance >= 300 * 100 { result == 0 }

  if distance >= bang_range { return 0 }

  loudness_at_foot - loudness_at_foot * distance * distance / (bang_range * bang_range)
}

// It adds `percent` at the sample `start`, and less and less after that.
pub data Swell { start: Size, percent: Size }

// Makes it a sixteenth louder at its start.
pub fn Swell.grow(edit self) { @percent += (100 + @percent) / 16 }

// What becomes of the voices' sum at the sample `at`.
pub fn Swell.apply(self, sum: Int, at: Size) -> Int {
  // It hides no sound, and makes none of its own.
  claim result.sign() == sum.sign() and result.abs() >= sum.abs()
  claim if @percent == 0 or at < @start or at >= @start + 9_600 { result == sum }

  if at < @start or at - @start >= swell_length { return sum }

  remaining = swell_length - (at - @start)
  sum + sum * (@percent * remaining * remaining / (swell_length * swell_length)) / 100
}
