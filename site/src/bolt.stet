// What a bolt is made of, and how it's grown along a stroke. It knows nothing of the listener.
import random
import ./branch { Branch }
import ./forking { forks_of }
import ./roughness { channel, knots_of, roughen }
import ./segment { Segment, is_short }
import ./stroke { Stroke }
import ./world { Point }

part hanging, stems

// The trunk's segments come first, in order, and then those of the forks, which makes `grown_size`
// of them. The rest are the branches'.
pub type Bolt {
  pub readonly segments: List<Segment>,
  pub readonly branches: List<Branch> = [],
  trunk_size: Size,
  grown_size: Size,
}
  // The trunk runs from the cloud to the ground without a break.
  claim 1 <= @trunk_size <= @grown_size <= @segments.size
  claim @segments[0].from.y >= 2_000 * 100 and @segments[@trunk_size - 1].to.y == 0
  claim every i in 1..@trunk_size { @segments[i - 1].to == @segments[i].from }
  // Every segment is short enough to count as one source of sound.
  claim @segments.all(is_short)
  // Each segment of each branch is there once, and every branch hangs from the bolt.
  claim @segments[@grown_size..] == segments_in(@branches)
  claim all_hang(@segments[..@grown_size], @branches)

pub spec fn segments_in(branches: [Branch]) -> [Segment] {
  branches.flat_map(branch => branch.segments)
}

// The same stroke and seed always give the same bolt, which is what lets a link hold one.
pub fn Bolt.grow(stroke: Stroke, seed: u32) -> Bolt {
  // The trunk begins and ends just where the line does, once that's joined to cloud and ground.
  claim result.segments[0].from == stroke.from_cloud_to_ground().first()
  claim result.segments[result.trunk_size - 1].to == stroke.from_cloud_to_ground().last()

  var rng = random.new(seed)
  path = roughen(knots_of(stroke.from_cloud_to_ground()), edit rng)
  trunk = channel(path, strength: 100, fading: 0, depth: 0)

  forks = forks_of(trunk, (trunk.size / 60).clamp(4, 16), edit rng)
  twigs = forks_of(forks, forks.size / 70, edit rng)
  segments = trunk + forks + twigs
  Bolt { segments, trunk_size: trunk.size, grown_size: segments.size }
}

// The trunk and its forks.
pub fn Bolt.grown(self) -> [Segment] {
  claim @segments == result + segments_in(@branches)

  @segments[..@grown_size]
}

pub fn Bolt.trunk(self) -> [Segment] { @segments[..@trunk_size] }
pub fn Bolt.forks(self) -> [Segment] { @segments[@trunk_size..@grown_size] }

// The trunk and the branches, which are all that a hand drew.
pub fn Bolt.drawn(self) -> List<Segment> {
  claim result == @trunk() + segments_in(@branches)

  @trunk() + @segments[@grown_size..]
}

// How many segments a leader passes through to reach the foot and the tip of every branch.
pub fn Bolt.drawn_depth(self) -> Int {
  claim every segment in segments_in(@branches) { segment.depth < result }
  claim if @branches.is_empty() { result == @trunk().size }

  var depth = Int(@trunk_size)
  for segment in @segments[@grown_size..] { depth = max(depth, segment.depth + 1) }

  depth
}

// Where the bolt leaves the cloud.
pub fn Bolt.root(self) -> Point { @segments[0].from }

// Where the bolt meets the ground.
pub fn Bolt.foot(self) -> Point { @segments[@trunk_size - 1].to }
