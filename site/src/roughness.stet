// Turns a path into lightning, by kinking it again and again until each piece is a short segment.
// The trunk, the forks and the branches are all roughened in this way.
import random { Rng }
import ./segment { Segment, Strength, longest_segment }
import ./world { Point, Vector, meter }

// Lightning passes through a point of its path about this often, and wanders in between.
const knot_spacing = 130 * meter
const widest_kink_meters = 60.0

// Segments of one strength along a path, which is roughened as a trunk's is.
pub fn rough_channel(path: [Point], strength: Strength, depth: Int, seed: u32) -> List<Segment> {
  require path.size >= 2

  var rng = random.new(seed)
  channel(roughen(knots_of(path), edit rng), u8(strength), fading: 0, depth: depth)
}

spec fn has_same_ends(a: [Point], b: [Point]) -> Bool {
  a.first() == b.first() and a.last() == b.last()
}

// Thins out a path, keeping both of its ends.
pub fn knots_of(path: [Point]) -> List<Point> {
  require path.size >= 2
  claim result.size >= 2 and has_same_ends(result, path)

  var knots: List<Point> = [path[0]]
  for point in path[1..path.size - 1] {
    if point.distance_to(knots[knots.size - 1]) >= knot_spacing { knots.push(point) }
  }

  knots.push(path[path.size - 1])
  knots
}

// Walks through the knots, and kinks each stretch again and again until all of them are short.
pub fn roughen(knots: [Point], edit rng: Rng) -> List<Point> {
  require knots.size >= 2
  claim result.size >= 2 and has_same_ends(result, knots)
  claim every i in 1..result.size { result[i - 1].distance_to(result[i]) <= longest_segment }

  var path: List<Point> = [knots[0]]
  var ahead = knots[1..].reversed()
  while not ahead.is_empty() {
    invariant if ahead.is_empty() {
      path.size >= 2 and path.last() == knots.last()
    } else {
      ahead.first() == knots.last()
    }

    (here, next) = (path[path.size - 1], ahead[ahead.size - 1])
    if here.distance_to(next) <= longest_segment {
      path.push(next)
      ahead.truncate(ahead.size - 1)
    } else {
      ahead.push(kink(here.in_meters(), next.in_meters(), edit rng))
    }
  }

  path
}

// A point near the middle of a stretch, and off to one side. It's closer to each end than the ends
// are to each other, so the kinking comes to an end.
fn kink(from: Vector, to: Vector, edit rng: Rng) -> Point {
  along = to - from
  widest = min(along.length() * 0.3, widest_kink_meters)
  share = 0.5 + 0.15 * wobble(edit rng)
  Point.nearest(from + along * share + along.sideways().with_length(widest * wobble(edit rng)))
}

// The segments along a path. They lose `fading` of their strength by its end.
pub fn channel(path: [Point], strength: u8, fading: u8, depth: Int) -> List<Segment> {
  require path.size >= 2 and depth <= 1 << 62
  claim never panics
  claim every segment in result { segment.depth < depth + path.size }

  List.filled_by(path.size - 1, i => Segment {
    from: path[i],
    to: path[i + 1],
    strength: (Int(strength) - Int(fading) * i / path.size).clamp(1, 100),
    depth: depth + i,
  })
}

// A number from -1 to 1.
pub fn wobble(edit rng: Rng) -> F64 { 2.0 * rng.float() - 1.0 }
