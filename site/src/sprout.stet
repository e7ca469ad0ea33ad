// Turns a hand's path into the line of a branch, while it's being drawn.
import ./branch { Branch, start_on }
import ./pen { Pen }
import ./segment { Segment }
import ./stroke { Stroke, least_length }
import ./world { Vector }

// Why a line makes no branch. One that's too close never gets far enough from where it hangs.
pub type Refusal = no_ink | too_short | too_close

// `pen` has the hand's own line. `line` leads from the bolt along that, for as far as `ink` allows,
// and is what would be struck if the hand let go now.
pub type Sprout {
  pub readonly parent: Segment,
  pub readonly ink: Size,
  pub readonly line: Stroke,
  pub readonly is_out_of_ink: Bool = false,
  pen: Pen,
}
  claim @line.points[0] == start_on(@parent) and @line.length <= @ink

pub fn Sprout.new(parent: Segment, start: Vector, ink: Size, edge: F64) -> Sprout {
  claim result.parent == parent and result.ink == ink

  Sprout { parent, ink, line: Stroke(parent.to.in_meters()), pen: Pen(start, edge) }
}

pub fn Sprout.move_to(edit self, place: Vector) {
  claim @parent == old @parent and @ink == old @ink

  // It ends where it first lands, or where the ink runs out.
  claim if old @is_out_of_ink or not old @pen.line.is_open() { @line == old @line }

  (was_open, was_risen) = (@pen.line.is_open(), @pen.has_risen())
  @pen.move_to(place)
  if @is_out_of_ink or not was_open { return }

  whole = @pen.line.led_from(@parent.to.in_meters())
  @is_out_of_ink = whole.length > @ink or not whole.has_ink() or not @pen.line.has_ink()

  // If the ink ran out before the line came down, the flat part would be its end.
  if @is_out_of_ink and was_risen and @line.is_long_enough() { return }

  @line = whole.cut_to(@ink)
}

// The way from the bolt to the hand doesn't count, or on a phone a slip would make a branch.
fn Sprout.is_long_enough(self) -> Bool { @line.is_long_enough() and @pen.line.is_long_enough() }

// What the line lacks, before it's even struck.
pub fn Sprout.shortfall(self) -> Refusal? {
  if @ink < least_length { :no_ink } else if not @is_long_enough() { :too_short } else { none }
}

pub fn Sprout.branch(self, seed: u32) -> Branch {
  claim if succeeds { result.parent == @parent and result.line == @line }
  claim (fails :no_ink) == (@ink < 150 * 100)
  claim if succeeds { result.gets_away() }

  // Nothing else is refused.
  claim succeeds == (@is_long_enough() and Branch(@parent, @line, seed).gets_away())

  if @shortfall() is some(refusal) { fail refusal }

  struck = Branch(@parent, @line, seed)
  if not struck.gets_away() { fail Refusal.too_close }

  struck
}
