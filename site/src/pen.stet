// Turns a hand's path into a stroke. A tall screen shows cloud above the world's ceiling, and
// what's drawn up there is left out at either end of the line, and pressed flat in its middle.
import ./stroke { Stroke }
import ./world { Point, Vector, ceiling, meters }

// `risen` holds the line as it will be if the hand comes back down.
type Course = not_yet_down | within | risen(pressed: Stroke)

// `line` is what would be struck if the hand let go now.
pub type Pen { pub readonly line: Stroke, hand: Vector, course: Course }
  claim (@course is :within) == not is_above(@hand)
  // A line that's wholly above the ceiling is too short, and has used no ink.
  claim if @course is :not_yet_down { not @line.is_long_enough() and @line.has_ink() }
  // Until it's over, the line goes all the way to the hand.
  claim if @course is :within and @line.is_open() { @line.tip() == Point.nearest_meter(@hand) }
  // The line is over once the hand is on the ground, unless it has yet to get 40 m from its start.
  claim if Point.nearest_meter(@hand).y == 0 and @line.is_open() { @line.length < 40 * 100 }

pub fn Pen.new(start: Vector) -> Pen {
  claim result.line == Stroke(start) and identical(result.hand, start)
  claim (result.course is :not_yet_down) == is_above(start)

  course: Course = if is_above(start) { :not_yet_down } else { :within }
  Pen { line: Stroke(start), hand: start, course }
}

pub fn Pen.move_to(edit self, place: Vector) {
  spec before = old self
  claim identical(@hand, place)
  claim (@course is :not_yet_down) == (before.course is :not_yet_down and is_above(place))

  // Below the ceiling, the line just follows the hand.
  claim if not is_above(before.hand) and not is_above(place) {
    @line == extended(before.line, place)
  }

  // Nothing that's drawn above the ceiling adds to the line, or uses its ink, while it's an end.
  claim if is_above(before.hand) and is_above(place) { identical(@line, before.line) }

  // A line that comes down from there begins at the crossing, and one that leaves ends at it.
  claim if before.course is :not_yet_down and not is_above(place) {
    @line.points[0] == Point.nearest_meter(crossing(low: place, high: before.hand))
  }

  claim if not is_above(before.hand) and is_above(place) and before.line.is_open() {
    not @line.has_ink()
      or @line.tip() == Point.nearest_meter(crossing(low: before.hand, high: place))
  }

  last = replace(edit @hand, place)
  match replace(edit @course, :within) {
    :not_yet_down if is_above(place) => @course = :not_yet_down
    :not_yet_down => {
      @line = Stroke(crossing(low: place, high: last))
      @line.extend(place)
    }
    :within if is_above(place) => {
      @course = :risen(extended(@line, place))
      @line.extend(crossing(low: last, high: place))
    }
    :within => @line.extend(place)
    :risen(pressed) if is_above(place) => @course = :risen(extended(pressed, place))
    :risen(pressed) => {
      // If the ink ran out before the line came down, the flat part would be its end.
      whole = extended(pressed, place)
      if whole.has_ink() or not @line.is_long_enough() { @line = whole } else { @line.run_dry() }
    }
  }
}

pub fn Pen.has_risen(self) -> Bool { @course is :risen(_) }

fn extended(take stroke: Stroke, place: Vector) -> Stroke {
  stroke.extend(place)
  stroke
}

fn is_above(place: Vector) -> Bool {
  claim result == (place.y > 2_400.0)

  place.y > meters(ceiling)
}

// Where a straight move between these two places meets the ceiling.
fn crossing(low: Vector, high: Vector) -> Vector {
  claim Point.nearest_meter(result).y == 2_400 * 100

  y = meters(ceiling)
  Vector { x: low.x + (high.x - low.x) * (y - low.y) / (high.y - low.y), y }
}
