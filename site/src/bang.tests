// How loud a thunder is, from near and from far.
import ./bolt { Bolt }
import ./hearing { loudness, tenths, thunder_of, top }
import ./link { sketch_in }
import ./samples { Position, branched, either_way, scribble, stroke_of }
import ./shapes { Shape }
import ./storm { Storm }
import ./thunder { Thunder }
import ./visitor { opening_bolt }

fn heard_from(bolt: Bolt, standing: Int) -> Thunder { thunder_of(Storm(bolt, standing * 100)) }

fn linked(code: Str) -> Thunder {
  thunder_of(sketch_in(code)?.storm() else panic("the link is broken"))
}

test "the opening bolt is a bang from 42 m, and much louder than from 2.5 km" {
  near = tenths(heard_from(opening_bolt(), 600))
  expect top(near[..10]) >= 16_000 and top(near[..10]) > top(near[10..])
  expect 2 * top(near) >= 3 * loudness(heard_from(opening_bolt(), -1_900))
}

test "the opening bolt is still a bang when its trunk is 142 m away" {
  expect top(tenths(heard_from(opening_bolt(), 500))[..10]) >= 16_000
}

test "an upright bolt is much louder at its foot than from 3.6 km, where it's still easy to hear" {
  near = loudness(linked("AQAAAAEAAAAAAAAINAAAAAAAAg"))
  far = loudness(linked("AQAAAAHx8AAAAAAINAAAAAAAAg"))
  expect 2 * near >= 3 * far and far >= 3_000
}

test "a bolt that leans straight away is a bang at its foot, and then rolls for five seconds" {
  seconds = tenths(linked("AQAAAAP9dgAABUYINP12AAAAAg")).chunks(10).map(top)
  expect seconds[0] >= 16_000
  expect seconds[1..6].all(second => second >= 1_000)
}

// So many meters from the bolt's foot, or as near to that as the world allows.
fn beside_foot(bolt: Bolt, aside: Int) -> Int { (bolt.foot().x / 100 + aside).clamp(-4_500, 4_500) }

// How many meters away each segment of the trunk is.
fn trunk_distances(bolt: Bolt, standing: Int) -> List<F64> {
  bolt.trunk().map(segment => {
    middle = segment.middle().in_meters()
    (middle.x - F64(standing)).hypot(middle.y)
  })
}

fn is_within(meters: F64, bolt: Bolt, standing: Int) -> Bool {
  trunk_distances(bolt, standing).any(distance => distance <= meters)
}

type Aside = Int where -140 <= it <= 140
type Dip = Int where 100 <= it <= 200

test "any bolt is a bang from beside its foot, and the rest of its trunk rolls on after" (
  start: Position,
  rest: List<Position>,
  seed: u32,
  aside: Aside,
) {
  set_time_limit(120s)
  bolt = either_way(Bolt.grow(scribble(start, rest), seed))
  standing = beside_foot(bolt, aside)
  seconds = tenths(heard_from(bolt, standing)).chunks(10).map(top)
  expect seconds[0] >= 16_000

  farthest = trunk_distances(bolt, standing).max() else panic("a bolt has a trunk")
  expect seconds[1..(farthest / 343.0).to_int_clamped(5, 30)].all(second => second >= 300)
}

// Only a segment or two at the tip may be within 150 m, and the rest is end on.
test "a trunk that only dips toward the listener is a bang, or just less" (dip: Dip, seed: u32) {
  set_time_limit(120s)
  bolt = either_way(Bolt.grow(stroke_of([(-300, 2100), (0, dip), (900, 2000)]), seed))
  least = if is_within(150.0, bolt, 0) { 16_000.0 } else { 10_000.0 }
  expect top(tenths(heard_from(bolt, 0))[..10]) >= least
}

test "a straight line is louder at its foot than from 1 km or more, where it's still heard" (
  start: Position,
  end: Position,
  seed: u32,
  aside: Aside,
) {
  set_time_limit(120s)
  bolt = either_way(Bolt.grow(scribble(start, [end]), seed))
  at_foot = loudness(heard_from(bolt, beside_foot(bolt, 0)))
  for standing in [-1_500, 1_500, 64 * aside].map(offset => beside_foot(bolt, offset)) {
    if is_within(999.9, bolt, standing) { continue }
    expect 1_500 <= loudness(heard_from(bolt, standing)) < at_foot
  }
}

test "the opening bolt is louder at its foot than from 1 km or more, where it's easy to hear" {
  set_time_limit(120s)
  bolt = opening_bolt()
  far = List.filled_by(91, i => 100 * i - 4_500).filter(at => not is_within(999.9, bolt, at))
  at_foot = loudness(heard_from(bolt, 640))
  expect far.size > 60
  for standing in far {
    expect 3_000 <= loudness(heard_from(bolt, standing)) < at_foot
  }
}

fn are_within_a_quarter(a: F64, b: F64) -> Bool { 4 * max(a, b) <= 5 * min(a, b) }

test "on the way up to the opening bolt, no step of a meter changes the loudness by a quarter" {
  set_time_limit(3m)
  bolt = opening_bolt()
  walk = List.filled_by(301, i => loudness(heard_from(bolt, 300 + i)))
  expect every i in 1..walk.size { are_within_a_quarter(walk[i - 1], walk[i]) }
}

test "no bolt's loudness jumps where it stops being close" (end: Position, seed: u32) {
  set_time_limit(120s)
  bolt = either_way(Bolt.grow(scribble(Position { x: 0, y: 2_100 }, [end]), seed))

  // The listener walks outward, on the side that the bolt leans away from, if there's room.
  pace = if 0 <= bolt.foot().x < 400_000 or bolt.foot().x < -400_000 { 1 } else { -1 }
  var inside = beside_foot(bolt, 0)
  while is_within(150.0, bolt, inside + pace) { inside += pace }

  (near, far) = (heard_from(bolt, inside), heard_from(bolt, inside + pace))
  expect are_within_a_quarter(loudness(near), loudness(far))
}

fn ready_made(shape: Shape, seed: u32) -> Thunder {
  thunder_of(Storm(either_way(Bolt.grow(shape.stroke(seed), seed)), shapes.listener))
}

test "any Crack is twice as loud as any Rumble, which is still heard" (crack: u32, rumble: u32) {
  set_time_limit(120s)
  expect 2_500 <= loudness(ready_made(:rumble, rumble)) <= loudness(ready_made(:crack, crack)) / 2
}

test "a branch that lands 100 m away is a close strike, and a bang" (seed: u32) {
  set_time_limit(120s)
  storm = Storm(branched(opening_bolt(), [[(330, 1150), (-600, 0)]], seed), -700 * 100)
  expect storm.is_close() and top(tenths(thunder_of(storm))[..10]) >= 16_000
}

// It's end on, and the trunk is too far off to be heard in the first second.
test "a branch that only points at the listener is a bang, or just less" (dip: Dip, seed: u32) {
  set_time_limit(120s)
  bolt = branched(opening_bolt(), [[(420, 1600), (-700, 1400), (-700, dip)]], seed)
  storm = Storm(either_way(bolt), -700 * 100)
  is_close = bolt.branches[0].segments.any(segment => {
    middle = segment.middle().in_meters()
    (middle.x + 700.0).hypot(middle.y) < 150.01
  })

  expect storm.is_close() == is_close
  expect top(tenths(thunder_of(storm))[..10]) >= if is_close { 16_000.0 } else { 10_000.0 }
}

test "a grown fork is still no close strike, on a bolt that has a branch" {
  storm = Storm(branched(opening_bolt(), [[(720, 600), (2500, 600)]]), 400 * 100)
  expect storm.first().distance < 150 * 100 and not storm.is_close()
}

test "a branch along the 2 s ring adds a clap where there was silence" (seed: u32) {
  set_time_limit(120s)
  ring = List.filled_by(10, i => {
    angle = F64(48 + 10 * i).to_radians()
    ((686.0 * angle.cos()).to_int_clamped() - 700, (686.0 * angle.sin()).to_int_clamped())
  })

  storm = Storm(branched(opening_bolt(), [[(330, 1150)] + ring], seed), -700 * 100)
  expect top(tenths(thunder_of(storm))[18..23]) >= 8_000
}
