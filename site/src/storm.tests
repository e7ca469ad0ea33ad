import ./samples { Position, scribble, upright_storm }

test "a segment 343 meters away is heard after a second" {
  segment = Segment {
    from: Point { x: 0, y: 27_340 },
    to: Point { x: 0, y: 27_540 },
    strength: 100,
    depth: 0,
  }

  // 205.8 meters across and 274.4 up make a 3-4-5 triangle.
  expect arrival_at(20_580, segment) == Arrival { segment, distance: 34_300, delay: 16_000 }
}

test "someone at the foot of a bolt hears its foot at once, and its top some six seconds later" {
  storm = upright_storm(listener: 0)
  expect storm.first().segment.to == storm.bolt.foot() and seconds(storm.first().delay) < 0.02
  expect 6.0 < seconds(storm.last().delay) < 6.4
}

test "the first sound agrees with a plain search" (
  start: Position,
  rest: List<Position>,
  at: Across,
) {
  storm = Storm(Bolt.grow(scribble(start, rest), 3), at)
  distances = storm.bolt.segments.map(segment => {
    middle = (segment.from.in_meters() + segment.to.in_meters()) / 2.0
    (middle.x - F64(at) / 100.0).hypot(middle.y)
  })

  nearest = distances.min() else panic("a bolt has segments")
  expect seconds(storm.first().delay).is_near(nearest / 343.0, 0.001)
}

test "walking away and back again changes the arrivals and then restores them" {
  before = upright_storm(listener: 500)
  var storm = copy before
  storm.move_listener(1_500 * meter)
  expect storm.bolt == before.bolt and storm.first().delay > before.first().delay
  storm.move_listener(500 * meter)
  expect storm == before
}

test "any move changes when the sounds arrive" (
  end: Position,
  seed: u32,
  from: Position,
  to: Position,
) {
  (here, there) = (from.x.clamp(-4_500, 4_500), to.x.clamp(-4_500, 4_500))
  var storm = Storm(Bolt.grow(scribble(Position { x: 0, y: 2_100 }, [end]), seed), here * meter)
  before = storm.arrivals.map(arrival => arrival.delay)
  storm.move_listener(there * meter)
  expect (storm.arrivals.map(arrival => arrival.delay) == before) == (here == there)
}
