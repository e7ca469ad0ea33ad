// Which part of the bolt a pointer is at.
import ./bolt { Bolt }
import ./camera { Camera }
import ./segment { Segment }
import ./world { Vector }

// In pixels, so that a finger can hit the bolt at any zoom.
const aim_range = 20.0

// The nearest segment, if any is in range. Where one hangs from another, their joint is the earlier
// one's.
pub fn segment_at(pixel: Vector, bolt: Bolt, camera: Camera) -> Segment? {
  claim if result is some(found) { bolt.segments.has(found) }

  var nearest: Segment? = none, least = aim_range
  for segment in reverse bolt.segments {
    gap = gap_to(pixel, camera.pixel(segment.from), camera.pixel(segment.to))
    if gap <= least { (nearest, least) = (segment, gap) }
  }

  nearest
}

// From a pixel to the nearest part of the straight line between two others.
fn gap_to(pixel: Vector, from: Vector, to: Vector) -> F64 {
  (along, offset) = (to - from, pixel - from)
  ahead = offset.x * along.x + offset.y * along.y
  if ahead <= 0.0 { return offset.length() }
  if ahead >= along.x * along.x + along.y * along.y { return (pixel - to).length() }

  (offset.x * along.y - offset.y * along.x).abs() / along.length()
}

expect gap_to(Vector { x: 5.0, y: -3.0 }, Vector {}, Vector { x: 10.0 }) == 3.0
expect gap_to(Vector { x: 13.0, y: 4.0 }, Vector {}, Vector { x: 10.0 }) == 5.0
expect gap_to(Vector { x: -3.0, y: 4.0 }, Vector {}, Vector {}) == 5.0
