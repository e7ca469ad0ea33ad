// How loud and how sharp each segment sounds from where the listener stands.
import ./storm { Arrival, Storm, sample_rate }
import ./voices { Dullness, dullest }
import ./world { meter }

// A gain is never 0, so no segment is lost, however faint and far off it is.
pub type Gain = Int where 1 <= it <= 20_000

pub data Tone { dullness: Dullness, left: Gain, right: Gain }

// Shock waves that arrive within 25 ms of each other strike the ear as one.
const together = sample_rate / 40

pub fn tone_of(arrival: Arrival, storm: Storm) -> Tone {
  // A segment is never louder in the ear that's turned away from it.
  spec middle = (arrival.segment.from.x + arrival.segment.to.x) / 2
  claim if middle >= storm.listener { result.right >= result.left }
  claim if middle <= storm.listener { result.left >= result.right }

  slant = slant_of(arrival, storm)
  crowd = crowd_around(arrival, storm)
  gain = gain_of(arrival, slant, crowd)
  rightward = (Int(arrival.segment.middle().x) - storm.listener) * 55 / max(arrival.distance, 1)
  Tone {
    dullness: dullness_of(arrival, slant, crowd),
    left: (gain * (100 - rightward) / 100).clamp(1, 20_000),
    right: (gain * (100 + rightward) / 100).clamp(1, 20_000),
  }
}

// Real thunder has a wider range than any speaker, so distance and weakness both count for less
// here than they would outdoors. Otherwise the first sound, often a fork's thin tip, would go
// unheard.
fn gain_of(arrival: Arrival, slant: Int, crowd: Int) -> Int {
  power = 20 + arrival.segment.strength * 80 / 100
  nearness = 90 * 3_500 * meter / (3_500 * meter + arrival.distance)
  facing = 5_000 / (40 + slant)

  // Shock waves that arrive together add up in full, but noisy voices only add up to the square
  // root of their number. This makes up the difference, and it's what turns a crowd into a crack.
  in_step = (100 * (crowd + 7)).isqrt()
  power * nearness * facing * in_step / 40_000
}

// The air takes the high notes out of a sound that has come a long way. A thin fork crackles, and
// the trunk booms, unless much of it arrives at once or it's only a short way off.
fn dullness_of(arrival: Arrival, slant: Int, crowd: Int) -> Dullness {
  boom = (30 + Int(arrival.segment.strength)) / (3 * (crowd + 8))
  dullness = arrival.distance / (1_500 * meter) + slant / 30 + boom - crowd / 70
  min(dullness, arrival.distance / (45 * meter)).clamp(0, dullest)
}

// How far a segment points toward or away from the listener, from 0 for one that's side on, to 100.
// All of a segment that's side on is heard at the same instant, so it's sharp and loud.
fn slant_of(arrival: Arrival, storm: Storm) -> Int {
  claim 0 <= result <= 100

  (from, to) = (arrival.segment.from, arrival.segment.to)
  depth = (from.distance_to(storm.ear()) - to.distance_to(storm.ear())).abs()
  min(depth * 100 / max(from.distance_to(to), 1), 100)
}

// How much lightning arrives together with this segment, counted in segments of the trunk.
// Energy goes by the square of strength, so forks count for little.
fn crowd_around(arrival: Arrival, storm: Storm) -> Int {
  spec close = storm.arrivals.filter(other => -400 <= other.delay - arrival.delay < 400)
  claim result == close.sum(other => other.segment.strength * other.segment.strength) / 10_000

  crowd = storm.arriving(arrival.delay - together, arrival.delay + together)
  crowd.sum(other => Int(other.segment.strength).pow(2)) / 10_000
}

// All else being equal, a segment that's farther off is never louder, and never sharper.
pub proof fn distance_fades(near: Arrival, far: Arrival, slant: Int, crowd: Size) {
  require near.segment.strength == far.segment.strength and near.distance <= far.distance
  require 0 <= slant <= 100

  claim gain_of(near, slant, crowd) >= gain_of(far, slant, crowd)
  claim dullness_of(near, slant, crowd) <= dullness_of(far, slant, crowd)
}

// All else being equal, a segment that arrives in a bigger crowd is never quieter, and never
// duller.
pub proof fn a_crowd_cracks(arrival: Arrival, slant: Int, few: Size, many: Size) {
  require few <= many and 0 <= slant <= 100

  claim gain_of(arrival, slant, many) >= gain_of(arrival, slant, few)
  claim dullness_of(arrival, slant, many) <= dullness_of(arrival, slant, few)
}

// All else being equal, a segment that stretches away is never louder, and never sharper.
pub proof fn slant_softens(arrival: Arrival, side_on: Int, end_on: Int, crowd: Size) {
  require 0 <= side_on <= end_on <= 100

  claim gain_of(arrival, side_on, crowd) >= gain_of(arrival, end_on, crowd)
  claim dullness_of(arrival, side_on, crowd) <= dullness_of(arrival, end_on, crowd)
}
