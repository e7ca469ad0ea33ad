import ./samples { Position, loose_segments, scribble, stroke_of, upright_bolt }
import ./world { meter }

test "the seed decides the bolt" {
  expect upright_bolt(7) == upright_bolt(7)
  expect upright_bolt(7) != upright_bolt(8)
}

test "the trunk is rough, but stays near the stroke" (seed: u32) {
  strays = upright_bolt(seed).trunk().map(segment => Int(segment.to.x).abs())
  expect 15 * meter < (strays.max() else 0) < 260 * meter
}

test "the trunk turns each corner of the stroke" (seed: u32) {
  bolt = Bolt.grow(stroke_of([(0, 2100), (900, 1400), (-900, 700), (0, 0)]), seed)
  corners = [Point { x: 900 * meter, y: 1400 * meter }, Point { x: -900 * meter, y: 700 * meter }]
  expect corners.all(corner => bolt.trunk().any(segment => segment.to == corner))
}

// The claims only pin down the trunk's two ends.
test "the trunk passes every point of any line" (start: Position, rest: List<Position>, seed: u32) {
  stroke = scribble(start, rest)
  bolt = Bolt.grow(stroke, seed)
  for point in stroke.points {
    expect bolt.trunk().any(segment => segment.from.distance_to(point) < 130 * meter)
  }
}

test "a bolt has forks, which are weaker than its trunk and stay in the air" (seed: u32) {
  bolt = upright_bolt(seed)
  forks = bolt.segments[bolt.trunk_size..]
  expect forks.size > 100
  expect forks.all(segment => segment.strength < 50 and segment.to.y > 0)
}

test "each segment hangs from an earlier one" (start: Position, rest: List<Position>, seed: u32) {
  bolt = Bolt.grow(scribble(start, rest), seed)
  expect loose_segments(bolt) == []
  expect bolt.segments.size < 9_000
}

test "a stroke along the world's edge still grows a bolt" {
  bolt = Bolt.grow(stroke_of([(-9000, 9000), (9000, 9000), (9000, -50)]), 1)
  expect bolt.foot() == Point { x: world.half_width, y: 0 }
}
