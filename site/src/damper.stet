// Turns a thunder down where so much arrives at once that its wave would be flattened. It glides
// from one tenth of a second to the next, so it makes no click, and leaves the rest as it was.
import ./storm { tenth_length }

const whole = 10_000
type Share = Int where 1 <= it <= whole

// How much of the sound is let through at the start of each tenth. After the last, it all is.
pub type Damper { shares: List<Share> = [] }

pub fn Damper.new() -> Damper {
  claim result.is_idle()

  Damper {}
}

pub spec fn Damper.is_idle(self) -> Bool { @shares.is_empty() }

fn Damper.share(self, tenth: Size) -> Share { @shares.get(tenth) else whole }

// Takes a little more off these tenths, at both of their ends.
pub fn Damper.lower(edit self, tenths: [Int]) {
  last = tenths.max() else return
  @shares = List.filled_by(max(@shares.size, last + 2), i => {
    if tenths.has(i) or tenths.has(i - 1) { (@share(i) * 4).ceil_div(5) } else { @share(i) }
  })
}

// What becomes of the voices' sum at the sample `at`.
pub fn Damper.apply(self, sum: Int, at: Size) -> Int {
  // It hides no sound, and makes none of its own.
  claim result.sign() == sum.sign() and result.abs() <= sum.abs()
  claim if @is_idle() { result == sum }

  (tenth, along) = (at / tenth_length, at % tenth_length)
  if tenth >= @shares.size { return sum }

  share = (@share(tenth) * (tenth_length - along) + @share(tenth + 1) * along) / tenth_length
  sum.sign() * (sum.abs() * share).ceil_div(whole)
}
