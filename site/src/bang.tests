// How loud a thunder is, from near and from far.
import ./bolt { Bolt }
import ./sketch { Sketch }
import ./storm { Storm }
import ./thunder { Thunder }
import ./visitor { opening_bolt }
import ./voices { Voices }

fn level(samples: [i16]) -> Int {
  (samples.sum(sample => Int(sample) * sample) / 1_600).isqrt()
}

// The root mean square of each tenth of a second after the flash, in the louder ear.
fn tenths(storm: Storm) -> List<Int> {
  thunder = Thunder.of(storm, Voices())
  (left, right) = (thunder.left.chunks(1_600).map(level), thunder.right.chunks(1_600).map(level))
  List.filled_by(left.size, i => max(left[i], right[i]))
}

fn top(levels: [Int]) -> Int { levels.max() else panic("there are no levels") }
fn loudness(storm: Storm) -> Int { top(tenths(storm)) }
fn heard_from(bolt: Bolt, standing: Int) -> Storm { Storm(bolt, standing * 100) }

fn linked(code: Str) -> Storm {
  Sketch.from_code(code)?.storm() else panic("the link is broken")
}

test "the opening bolt is a bang from 42 m, and much louder than from 2.5 km" {
  near = tenths(heard_from(opening_bolt(), 600))
  expect top(near[..10]) >= 16_000 and top(near[..10]) > top(near[10..])
  expect 2 * top(near) >= 3 * loudness(heard_from(opening_bolt(), -1_900))
}

test "the opening bolt is still a bang when its trunk is 142 m away" {
  expect top(tenths(heard_from(opening_bolt(), 500))[..10]) >= 16_000
}

test "an upright bolt is much louder at its foot than from 3.6 km, where it's still easy to hear" {
  near = loudness(linked("AQAAAAEAAAAAAAAINAAAAAAAAg"))
  far = loudness(linked("AQAAAAHx8AAAAAAINAAAAAAAAg"))
  expect 2 * near >= 3 * far and far >= 3_000
}

test "a bolt that leans straight away is a bang at its foot, and then rolls for five seconds" {
  seconds = tenths(linked("AQAAAAP9dgAABUYINP12AAAAAg")).chunks(10).map(top)
  expect seconds[0] >= 16_000
  expect seconds[1..6].all(second => second >= 1_000)
}
