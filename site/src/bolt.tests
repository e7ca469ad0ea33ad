import ./samples { Reach, scribble, stroke_of }

fn upright(seed: u32) -> Bolt { Bolt.grow(stroke_of([(0, 2100), (0, 0)]), seed) }

test "the seed decides the bolt" {
  expect upright(7) == upright(7)
  expect upright(7) != upright(8)
}

test "the trunk is rough, but stays near the stroke" (seed: u32) {
  strays = upright(seed).trunk().map(segment => Int(segment.to.x).abs())
  expect 15 * meter < (strays.max() else 0) < 260 * meter
}

test "the trunk turns each corner of the stroke" (seed: u32) {
  bolt = Bolt.grow(stroke_of([(0, 2100), (900, 1400), (-900, 700), (0, 0)]), seed)
  corners = [Point { x: 900 * meter, y: 1400 * meter }, Point { x: -900 * meter, y: 700 * meter }]
  expect corners.all(corner => bolt.trunk().any(segment => segment.to == corner))
}

// The claims only pin down the trunk's two ends.
test "the trunk passes every point of any line" (start: Reach, rest: List<Reach>, seed: u32) {
  stroke = scribble(start, rest)
  bolt = Bolt.grow(stroke, seed)
  for point in stroke.points {
    expect bolt.trunk().any(segment => segment.from.distance_to(point) < 130 * meter)
  }
}

// This is why a bolt finishes growing. Stretches along the world's edge have their kinks pushed in.
test "a kink shortens a stretch by a quarter" (from: Point, far: Point, is_brief: Bool, seed: u32) {
  along = far.in_meters() - from.in_meters()
  to = if is_brief { Point.nearest(from.in_meters() + along.with_length(8.1)) } else { far }
  length = from.distance_to(to)
  if length <= longest_segment { return }

  var rng = random.new(seed)
  for _ in 0..50 {
    middle = kink(from.in_meters(), to.in_meters(), edit rng)
    expect max(from.distance_to(middle), middle.distance_to(to)) <= length * 3 / 4
  }
}

test "a bolt has forks, which are weaker than its trunk and stay in the air" (seed: u32) {
  bolt = upright(seed)
  forks = bolt.segments[bolt.trunk_size..]
  expect forks.size > 100
  expect forks.all(segment => segment.strength < 50 and segment.to.y > 0)
}

test "each segment hangs from an earlier one" (start: Reach, rest: List<Reach>, seed: u32) {
  bolt = Bolt.grow(scribble(start, rest), seed)
  var ends = Set.of([(bolt.root(), 0)])
  for segment in bolt.segments {
    expect ends.has((segment.from, segment.depth))
    ends.add((segment.to, segment.depth + 1))
  }

  expect bolt.segments.size < 9_000
}

test "a stroke along the world's edge still grows a bolt" {
  bolt = Bolt.grow(stroke_of([(-9000, 9000), (9000, 9000), (9000, -50)]), 1)
  expect bolt.foot() == Point { x: world.half_width, y: 0 }
}
