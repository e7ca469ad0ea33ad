// A line that someone has drawn from their bolt, roughened as the trunk is.
import ./roughness { rough_channel }
import ./segment { Segment, is_short }
import ./stroke { Stroke }
import ./world { Point, meter }

// Four fifths of the trunk's.
const branch_strength = 80

// A branch that keeps nearer than this to where it hangs can be neither seen nor clicked.
const getaway_distance = 100 * meter

// `parent` is the segment whose end it hangs from. A branch needs nothing else of the bolt, so it's
// the same whatever is added or removed around it.
pub type Branch {
  pub readonly parent: Segment,
  pub readonly line: Stroke,
  pub readonly seed: u32,
  pub readonly segments: List<Segment>,
}
  claim @segments == segments_along(@parent, @line.points, @seed)
  claim @line.is_long_enough() and @line.points[0] == start_on(@parent)
  claim 0 <= @parent.depth < 1 << 32
  // It runs without a break from its parent to its line's tip, so it has no forks and no joins.
  claim @segments.size >= 1 and @segments[0].from == @parent.to
  claim every i in 1..@segments.size { @segments[i - 1].to == @segments[i].from }
  claim @segments[@segments.size - 1].to == @line.tip()
  // It has the same strength all along, and each segment comes after the one that it hangs from.
  claim every i, segment in @segments {
    is_short(segment) and segment.strength == 80 and segment.depth == @parent.depth + 1 + i
  }

pub fn Branch.new(parent: Segment, line: Stroke, seed: u32) -> Branch {
  require line.is_long_enough() and line.points[0] == start_on(parent)
  require 0 <= parent.depth < 1 << 32
  claim result.parent == parent and result.line == line and result.seed == seed

  Branch { parent, line, seed, segments: segments_along(parent, line.points, seed) }
}

// Every new branch has to do this, though one in a link may not. A line's small turns are lost when
// it's struck, so its length is no guide.
pub fn Branch.gets_away(self) -> Bool {
  claim result == any segment in @segments { @parent.to.distance_to(segment.to) >= 100 * 100 }

  @segments.any(segment => @parent.to.distance_to(segment.to) >= getaway_distance)
}

// Where a line from this segment begins, since lines are on whole meters.
pub fn start_on(parent: Segment) -> Point { Point.nearest_meter(parent.to.in_meters()) }

fn segments_along(parent: Segment, line: [Point], seed: u32) -> List<Segment> {
  require line.size >= 2

  rough_channel([parent.to] + line[1..], branch_strength, parent.depth + 1, seed)
}
