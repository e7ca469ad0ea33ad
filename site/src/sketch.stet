// All that's needed to grow a storm again, and so all that a link has to hold.
import ./bolt { Bolt, stems_for }
import ./branch { Branch }
import ./segment { Segment }
import ./storm { Storm }
import ./stroke { Stroke, least_length, length_along, longest }
import ./world { Spot }

pub data Sketch {
  stroke: Stroke,
  seed: u32,
  listener: Spot,
  branches: List<Branch> = [],
  has_forks: Bool = true,
}

// The bolt that's seen and heard.
pub fn Sketch.bolt(self) -> Bolt {
  spec whole = Bolt.grow(@stroke, @seed)
  claim result.trunk() == whole.trunk() and result.branches == @branches
  claim result.grown() == @grown_from(whole)

  forked = Bolt.grow(@stroke, @seed).with_branches(@branches)
  if @has_forks { forked } else { forked.without_forks() }
}

// The trunk, and then all of the forks or just the stems.
pub spec fn Sketch.grown_from(self, whole: Bolt) -> [Segment] {
  if @has_forks { return whole.grown() }

  whole.trunk() + stems_for(whole.trunk(), whole.forks(), @branches)
}

pub fn Sketch.storm(self) -> Storm { Storm(@bolt(), @listener) }

pub spec fn Sketch.ink_used(self) -> Int {
  length_along(@stroke.points) + @branches.sum(branch => length_along(branch.line.points))
}

pub fn Sketch.ink_left(self) -> Int {
  claim result == 15_000 * 100 - @ink_used()

  longest - @stroke.length - @branches.sum(branch => branch.line.length)
}

pub fn Sketch.has_ink_for_branch(self) -> Bool {
  claim result == (@ink_used() + 150 * 100 <= 15_000 * 100)

  @ink_left() >= least_length
}
