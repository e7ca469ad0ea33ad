// A short, straight piece of lightning, which is one source of sound.
import ./world { Point, meter }

pub const longest_segment = 8 * meter

// A share of the trunk's current, in percent. It sets both how bright a segment is and how loud.
pub type Strength = Int where 1 <= it <= 100

// `depth` is the number of segments between this one and the cloud.
pub data Segment { from: Point, to: Point, strength: Strength, depth: Int }

// A segment's sound comes from here.
pub fn Segment.middle(self) -> Point {
  claim (2 * result.x - @from.x - @to.x).abs() <= 1 and (2 * result.y - @from.y - @to.y).abs() <= 1

  Point { x: (Int(@from.x) + @to.x) / 2, y: (Int(@from.y) + @to.y) / 2 }
}

// The claims give their limits in figures, so that a slip in a constant doesn't change them too.
pub spec fn is_short(segment: Segment) -> Bool { segment.from.distance_to(segment.to) <= 8 * 100 }
