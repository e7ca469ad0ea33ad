// Turns a thunder down where so much arrives at once that its wave would be flattened. It glides
// from one tenth of a second to the next, so it makes no click, and leaves the rest as it was.
import ./storm { tenth_length }

// A tenth is flattened when over one in two of its samples are near the track's peak. An ordinary
// close strike has up to one in three, so that's how far a flattened thunder is turned down.
const flattened_one_in = 2
const ordinary_one_in = 3

pub spec fn is_flattened(track: [i16]) -> Bool {
  any tenth in 0..track.size.ceil_div(1_600) { is_flat_in(track, tenth) }
}

// Over half of this tenth of a second's samples are above 90% of the track's peak.
spec fn is_flat_in(track: [i16], tenth: Int) -> Bool {
  peak = track.map(sample => Int(sample).abs()).max() else 0
  samples = track[tenth * 1_600..min((tenth + 1) * 1_600, track.size)]
  2 * samples.count(sample => 10 * Int(sample).abs() > 9 * peak) > samples.size
}

const whole = 10_000
type Share = Int where 1 <= it <= whole

// How much of the sound is let through at the start of each tenth. After the last, it all is.
pub type Damper { shares: List<Share> = [] }

pub fn Damper.new() -> Damper {
  claim result.is_idle()

  Damper {}
}

pub spec fn Damper.is_idle(self) -> Bool { @shares.is_empty() }

fn Damper.share(self, tenth: Size) -> Share { @shares.get(tenth) else whole }

// Takes a little more off these tenths, at both of their ends.
pub fn Damper.lower(edit self, tenths: [Int]) {
  last = tenths.max() else return
  @shares = List.filled_by(max(@shares.size, last + 2), i => {
    if tenths.has(i) or tenths.has(i - 1) { (@share(i) * 4).ceil_div(5) } else { @share(i) }
  })
}

// What becomes of the voices' sum at the sample `at`.
pub fn Damper.apply(self, sum: Int, at: Size) -> Int {
  // It hides no sound, and makes none of its own.
  claim result.sign() == sum.sign() and result.abs() <= sum.abs()
  claim if @is_idle() { result == sum }

  (tenth, along) = (at / tenth_length, at % tenth_length)
  if tenth >= @shares.size { return sum }

  share = (@share(tenth) * (tenth_length - along) + @share(tenth + 1) * along) / tenth_length
  sum.sign() * (sum.abs() * share).ceil_div(whole)
}

// Whether either ear's track is flattened.
pub fn is_needed(left: [i16], right: [i16]) -> Bool {
  claim result == (is_flattened(left) or is_flattened(right))

  not flat_tenths(left, flattened_one_in).is_empty()
    or not flat_tenths(right, flattened_one_in).is_empty()
}

// The tenths in which either ear is flatter than an ordinary close strike.
pub fn tenths_to_lower(left: [i16], right: [i16]) -> List<Int> {
  claim if result.is_empty() { not is_flattened(left) and not is_flattened(right) }

  flat_tenths(left, ordinary_one_in) + flat_tenths(right, ordinary_one_in)
}

// The tenths in which more than one sample in so many is near the track's peak.
fn flat_tenths(track: [i16], one_in: Size) -> List<Int> {
  claim if one_in >= 2 and result.is_empty() { not is_flattened(track) }
  claim if one_in == 2 and not result.is_empty() { is_flattened(track) }

  peak = track.map(sample => Int(sample).abs()).max() else 0
  var flat = List<Int>()
  for tenth in 0..track.size.ceil_div(tenth_length) {
    invariant if one_in >= 2 and flat.is_empty() {
      every earlier in 0..tenth { not is_flat_in(track, earlier) }
    }

    invariant if one_in == 2 and not flat.is_empty() { is_flattened(track) }

    samples = track[tenth * tenth_length..min((tenth + 1) * tenth_length, track.size)]
    near_peak = samples.count(sample => 10 * Int(sample).abs() > 9 * peak)
    if one_in * near_peak > samples.size { flat.push(tenth) }
  }

  flat
}
