// Turns a hand's path into a stroke. A tall screen shows cloud above the world's ceiling, and
// what's drawn up there is left out at either end of the line, and pressed flat in its middle.
// That's all that a pen decides, since each `Move` deals with the ground and the picture's edges.
import ./hand { Move, at_ceiling, crossing, within_edges }
import ./stroke { Stroke }
import ./world { Point, Vector, ceiling, meters }

// `risen` holds the line as it will be if the hand comes back down.
type Course = not_yet_down | within | risen(pressed: Stroke)

// `line` is what would be struck if the hand let go now. It keeps within `edge` meters of the
// middle, though the hand may not.
pub type Pen { pub readonly line: Stroke, hand: Vector, edge: F64, course: Course }
  claim (@course is :within) == not is_above(@hand)
  // A line that's wholly above the ceiling is too short, and has used no ink.
  claim if @course is :not_yet_down { @line.length == 0 and @line.has_ink() }
  // Until it's over, the line goes all the way to the hand.
  claim if @course is :within and @line.is_open() { @line.tip() == point_for(@hand, @edge) }
  // The line is over once the hand is on the ground, unless it has yet to get 40 m from its start.
  claim if @hand.y <= 0.0 and @line.is_open() { @line.length < 40 * 100 }
  // Nothing is kept in store for a line that has landed.
  claim if @course is :risen(pressed) and @line.has_landed() { pressed == @line }

pub fn Pen.new(start: Vector, edge: F64) -> Pen {
  claim result.line == Stroke(within_edges(start, edge)) and identical(result.hand, start)
  claim (result.course is :not_yet_down) == is_above(start)

  course: Course = if is_above(start) { :not_yet_down } else { :within }
  Pen { line: Stroke(within_edges(start, edge)), hand: start, edge, course }
}

pub fn Pen.move_to(edit self, place: Vector) {
  spec before = old self
  claim identical(@hand, place) and identical(@edge, before.edge)
  claim (@course is :not_yet_down) == (before.course is :not_yet_down and is_above(place))

  // Between the ground and the ceiling, the line just follows the hand.
  claim if is_in_sky(before.hand) and is_in_sky(place) {
    @line == extended(before.line, within_edges(place, @edge))
  }

  // It lands where a move meets the ground, and nothing changes it after that.
  spec is_under_way = before.line.is_open() and before.line.length >= 40 * 100
  claim if is_under_way and is_in_sky(before.hand) and place.y <= 0.0 and @line.has_ink() {
    @line.tip() == point_for(crossing(place, before.hand, y: 0.0), @edge)
  }

  claim if before.line.has_landed() { @line == before.line }

  // Nothing that's drawn above the ceiling adds to the line, or uses its ink, while it's an end.
  claim if is_above(before.hand) and is_above(place) { identical(@line, before.line) }

  // A line that comes down from there begins at the crossing, and one that leaves ends at it.
  claim if before.course is :not_yet_down and not is_above(place) {
    @line.points[0] == point_for(at_ceiling(low: place, high: before.hand), @edge)
  }

  claim if not is_above(before.hand) and is_above(place) and @line.is_open() {
    @line.tip() == point_for(at_ceiling(low: before.hand, high: place), @edge)
  }

  move = Move { from: replace(edit @hand, place), to: place, edge: @edge }
  match replace(edit @course, :within) {
    :not_yet_down if is_above(place) => @course = :not_yet_down
    :not_yet_down => @line = move.draw_from_ceiling()
    :within if is_above(place) => {
      @course = :risen(move.draw(@line))
      @line = move.draw_to_ceiling(@line)
    }
    :within => @line = move.draw(@line)
    :risen(pressed) if is_above(place) => @course = :risen(move.draw(pressed))
    :risen(pressed) => {
      // If the ink ran out before the line came down, the flat part would be its end.
      whole = move.draw(pressed)
      if whole.has_ink() or not @line.is_long_enough() { @line = whole } else { @line.run_dry() }
    }
  }
}

pub fn Pen.has_risen(self) -> Bool { @course is :risen(_) }

spec fn extended(stroke: Stroke, place: Vector) -> Stroke {
  var longer = stroke
  longer.extend(place)
  longer
}

spec fn point_for(place: Vector, edge: F64) -> Point {
  Point.nearest_meter(within_edges(place, edge))
}

spec fn is_in_sky(place: Vector) -> Bool { 0.0 < place.y <= 2_400.0 }

fn is_above(place: Vector) -> Bool {
  claim result == (place.y > 2_400.0)

  place.y > meters(ceiling)
}
