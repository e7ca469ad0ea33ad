// Strokes for tests, written in meters.
import ./bolt { Bolt }
import ./branch { Branch }
import ./pen { Pen }
import ./segment { Segment }
import ./storm { Storm }
import ./stroke { Stroke }
import ./world { Point, Vector, meter }

// Where a hand may be, in whole meters, which may be outside the world.
pub data Position { x: Int where -5_000 <= it <= 5_000, y: Int where -300 <= it <= 2_700 }

pub fn place(x: Int, y: Int) -> Vector { Vector { x: F64(x), y: F64(y) } }

pub fn stroke_of(places: [(Int, Int)]) -> Stroke {
  Stroke.through(places.map(((x, y)) => place(x, y))) else panic("a stroke needs a place")
}

pub fn scribble(start: Position, rest: [Position]) -> Stroke {
  var pen = Pen(place(start.x, start.y), 4_500.0)
  for position in rest { pen.move_to(place(position.x, position.y)) }

  pen.line
}

// The places along a straight drag, in so many equal steps.
pub fn steps(from: (Int, Int), to: (Int, Int), count: Int) -> List<(Int, Int)> {
  List.filled_by(count + 1, i => {
    (from.0 + (to.0 - from.0) * i / count, from.1 + (to.1 - from.1) * i / count)
  })
}

// The same path, in moves of up to so many meters.
pub fn in_moves(corners: [(Int, Int)], stride: Int) -> List<(Int, Int)> {
  var places: List<(Int, Int)> = [corners[0]]
  for i in 1..corners.size {
    (from, to) = (corners[i - 1], corners[i])
    length = ((to.0 - from.0).pow(2) + (to.1 - from.1).pow(2)).isqrt()
    places.extend(steps(from, to, length / stride + 1)[1..])
  }

  places
}

// A corner of a path that's too brief to run out of ink, and is often near the ground.
pub data Corner { x: Int where -400 <= it <= 400, y: Int where -100 <= it <= 300 }
pub type Stride = Int where 1 <= it <= 1_000

pub fn path_from(start: (Int, Int), corners: [Corner]) -> List<(Int, Int)> {
  [start] + corners[..min(corners.size, 12)].map(corner => (corner.x, corner.y))
}

// A bolt that comes straight down at the middle of the world.
pub fn upright_bolt(seed: u32) -> Bolt { Bolt.grow(stroke_of([(0, 2100), (0, 0)]), seed) }

pub fn upright_storm(listener: Int, seed: u32 = 1) -> Storm {
  Storm(upright_bolt(seed), listener * meter)
}

// A test that calls this runs twice, with the forks and without.
pub fn either_way(bolt: Bolt) -> Bolt {
  if each(true, false) { bolt } else { bolt.without_forks() }
}

// A branch through these places, from the segment that ends nearest to the first.
pub fn branch_of(bolt: Bolt, places: [(Int, Int)], seed: u32 = 1) -> Branch {
  start = Point.nearest(place(places[0].0, places[0].1))
  parent = bolt.segments.min_by(segment => segment.to.distance_to(start)) else panic("no segments")
  rest = places[1..].map(((x, y)) => place(x, y))
  Branch(parent, Stroke.through([parent.to.in_meters()] + rest) else panic("no places"), seed)
}

pub fn middle_of(branch: Branch) -> (Int, Int) {
  end = branch.segments[branch.segments.size / 2].to
  (end.x / 100, end.y / 100)
}

// The bolt with a branch for each of these lines, in turn.
pub fn branched(take bolt: Bolt, lines: [List<(Int, Int)>], seed: u32 = 1) -> Bolt {
  for line in lines {
    bolt = bolt.with_branches(bolt.branches + [branch_of(bolt, line, seed)])
  }

  bolt
}

// The segments that hang neither from the cloud nor from an earlier one, one step less deep.
pub fn loose_segments(bolt: Bolt) -> List<Segment> {
  var ends = Set.of([(bolt.root(), 0)]), loose = List<Segment>()
  for segment in bolt.segments {
    if not ends.has((segment.from, segment.depth)) { loose.push(segment) }
    ends.add((segment.to, segment.depth + 1))
  }

  loose
}

// On the opening bolt, the second of these hangs from the first, and the third from the trunk.
pub const three_lines: List<List<(Int, Int)>> = [
  [(330, 1150), (-400, 400)],
  [(-400, 400), (-1200, 600)],
  [(720, 600), (2500, 600)],
]

// The first of those lines, 200 m before its tip.
pub const on_first_line = (-260, 543)

// On the opening bolt, this begins at the tip of a fork.
pub const fork_line: List<(Int, Int)> = [(-126, 798), (-900, 900)]

// The address of a bolt whose line leaves 318 m of ink.
pub const long_zigzag = "/#AQAAAAUAAAAAAAAINAfQBwj4MAV4B9AD6PgwAlj4MAAAAAY"
