// One move of a hand, which is taken as straight, and what it adds to a line. The line lands where
// the move meets the ground, and is pressed against the picture's edge if the move goes past it.
import ./stroke { Stroke, least_step }
import ./world { Point, Vector, ceiling, meters }

// `edge` is how many meters the picture has on each side of the middle.
pub data Move { from: Vector, to: Vector, edge: F64 }

// The line after all of this move.
pub fn Move.draw(self, take line: Stroke) -> Stroke { @draw_until(line, end: @to) }

// For a move that goes up through the ceiling, the line after the part that's below it.
pub fn Move.draw_to_ceiling(self, take line: Stroke) -> Stroke {
  @draw_until(line, end: at_ceiling(low: @from, high: @to))
}

// For a move that comes down through the ceiling, the line that begins there.
pub fn Move.draw_from_ceiling(self) -> Stroke {
  @draw(Stroke(within_edges(at_ceiling(low: @to, high: @from), @edge)))
}

// A line takes no more places once it has landed, so it ends at the first that it can.
fn Move.draw_until(self, take line: Stroke, end: Vector) -> Stroke {
  claim result.points[0] == (old line).points[0]
  claim if not (old line).is_open() { result == old line }

  if @on_ground() is some((first, last)) {
    line.extend(first)
    line.extend(landing_toward(last, start: line.points[0].in_meters()))
  }

  line.extend(within_edges(end, @edge))
  line
}

// The two ends of the part of this move that's on or under the ground, if there is one.
fn Move.on_ground(self) -> (Vector, Vector)? {
  if @from.y > 0.0 and @to.y > 0.0 { return none }

  first = if @from.y > 0.0 { crossing(@to, @from, y: 0.0) } else { @from }
  last = if @to.y > 0.0 { crossing(@from, @to, y: 0.0) } else { @to }
  (within_edges(first, @edge), within_edges(last, @edge))
}

// A line can't land until it's a full step from its start. So one that meets the ground sooner goes
// along it toward the hand, and this is as far as it gets.
fn landing_toward(hand: Vector, start: Vector) -> Vector {
  aside = max(meters(least_step).powi(2) - start.y.powi(2), 0.0).sqrt().ceil()
  Vector { x: hand.x.clamp(start.x - aside, start.x + aside) }
}

pub fn within_edges(place: Vector, edge: F64) -> Vector {
  Vector { x: min(max(place.x, -edge), edge), y: place.y }
}

pub fn at_ceiling(low: Vector, high: Vector) -> Vector {
  claim Point.nearest_meter(result).y == 2_400 * 100

  crossing(low, high, y: meters(ceiling))
}

// Where a straight move between these two places is at the height `y`.
pub fn crossing(low: Vector, high: Vector, y: F64) -> Vector {
  Vector { x: low.x + (high.x - low.x) * (y - low.y) / (high.y - low.y), y }
}
