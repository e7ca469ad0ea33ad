// Grows the forks that nobody drew, from a trunk or from other forks.
import random { Rng }
import ./roughness { channel, roughen, wobble }
import ./segment { Segment, is_short }
import ./world { Point, Vector }

// One fork for each of `count` equal parts of the parent, so that they don't bunch up.
pub fn forks_of(parent: [Segment], count: Int, edit rng: Rng) -> List<Segment> {
  require count <= 0 or not parent.is_empty()
  require every segment in parent { segment.depth < 1 << 60 }
  claim never panics
  claim result.all(is_short)

  // A trunk's forks are shallow enough to have forks of their own.
  claim if every segment in parent { segment.depth < 1 << 58 } {
    every segment in result { segment.depth < 1 << 60 }
  }

  var forks = List<Segment>()
  for part in 0..count {
    index = Int((i128(part) * parent.size + rng.below(parent.size)) / count)
    forks.append(fork_from(parent[index], edit rng))
  }

  forks
}

// A fork wanders outward and down, and dies out before it reaches the ground.
fn fork_from(parent: Segment, edit rng: Rng) -> List<Segment> {
  require parent.depth < 1 << 60
  claim never panics
  claim every segment in result {
    is_short(segment) and segment.depth <= parent.depth + (1 << 57)
  }

  var place = parent.to.in_meters()
  length = min(F64(parent.strength) * (2.5 + 5.5 * rng.float()), place.y * 0.8)
  if length < 40.0 { return [] }

  side = if rng.below(2) == 0 { -1.0 } else { 1.0 }
  var knots: List<Point> = [parent.to]
  for leg in 0..4 {
    heading = Vector { x: side + 0.6 * wobble(edit rng), y: -0.15 - 0.2 * F64(leg) - rng.float() }
    place += heading.with_length(length / 4.0)
    knots.push(Point.nearest(place))
  }

  strength = u8(parent.strength * 45 / 100)
  channel(roughen(knots, edit rng), strength, fading: strength * 2 / 3, depth: parent.depth + 1)
}
