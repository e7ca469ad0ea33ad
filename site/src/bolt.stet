// Grows forked lightning along a stroke, and hangs branches from it. It knows nothing of the
// listener.
import random
import ./branch { Branch }
import ./forking { forks_of }
import ./roughness { channel, knots_of, roughen }
import ./segment { Segment, is_short }
import ./stroke { Stroke }
import ./world { Point }

// The trunk's segments come first, in order, and then those of the forks, which makes `grown_size`
// of them. The rest are the branches'.
pub type Bolt {
  pub readonly segments: List<Segment>,
  pub readonly branches: List<Branch> = [],
  trunk_size: Size,
  grown_size: Size,
}
  // The trunk runs from the cloud to the ground without a break.
  claim 1 <= @trunk_size <= @grown_size <= @segments.size
  claim @segments[0].from.y >= 2_000 * 100 and @segments[@trunk_size - 1].to.y == 0
  claim every i in 1..@trunk_size { @segments[i - 1].to == @segments[i].from }
  // Every segment is short enough to count as one source of sound.
  claim @segments.all(is_short)
  // Each segment of each branch is there once, and every branch hangs from the bolt.
  claim @segments[@grown_size..] == segments_in(@branches)
  claim all_hang(@segments[..@grown_size], @branches)

pub spec fn segments_in(branches: [Branch]) -> [Segment] {
  branches.flat_map(branch => branch.segments)
}

// Each hangs from the trunk, a fork or an earlier branch, so none can hold itself up.
pub spec fn all_hang(grown: [Segment], branches: [Branch]) -> Bool {
  every i, branch in branches {
    grown.has(branch.parent) or any j in 0..i { branches[j].segments.has(branch.parent) }
  }
}

// The same stroke and seed always give the same bolt, which is what lets a link hold one.
pub fn Bolt.grow(stroke: Stroke, seed: u32) -> Bolt {
  // The trunk begins and ends just where the line does, once that's joined to cloud and ground.
  claim result.segments[0].from == stroke.from_cloud_to_ground().first()
  claim result.segments[result.trunk_size - 1].to == stroke.from_cloud_to_ground().last()

  var rng = random.new(seed)
  path = roughen(knots_of(stroke.from_cloud_to_ground()), edit rng)
  trunk = channel(path, strength: 100, fading: 0, depth: 0)

  forks = forks_of(trunk, (trunk.size / 60).clamp(4, 16), edit rng)
  twigs = forks_of(forks, forks.size / 70, edit rng)
  segments = trunk + forks + twigs
  Bolt { segments, trunk_size: trunk.size, grown_size: segments.size }
}

// The same trunk and forks, with just these branches.
pub fn Bolt.with_branches(self, branches: [Branch]) -> Bolt {
  require @can_hold(branches)
  claim result.branches == branches and result.segments == @grown() + segments_in(branches)
  claim result.grown() == @grown() and result.trunk() == @trunk()

  Bolt { ..self, segments: @grown() + branches.flat_map(branch => branch.segments), branches }
}

pub fn Bolt.can_hold(self, branches: [Branch]) -> Bool {
  claim result == all_hang(@grown(), branches)

  for i, branch in branches {
    if not hangs_from(@grown(), branches[..i], branch) { return false }
  }

  true
}

// Which branch this segment is in, or none if it's in the trunk or a fork.
pub fn Bolt.branch_with(self, segment: Segment) -> Int? {
  claim if result is some(found) { @branches.get(found)?.segments.has(segment) == true }
  claim (result is none) == not segments_in(@branches).has(segment)

  @branches.find_where(branch => branch.segments.has(segment))
}

// The branches that stay when the one at `cut` is removed, in their order.
pub fn Bolt.branches_without(self, cut: Int) -> List<Branch> {
  require 0 <= cut < @branches.size
  claim result == staying(@grown(), @branches, cut, @branches.size)

  // Nothing is left hanging in the air, and nothing that hangs from the trunk or a fork is lost.
  claim all_hang(@grown(), result)
  claim every i, branch in @branches {
    i == cut or not @grown().has(branch.parent) or result.has(branch)
  }

  var kept = List<Branch>()
  for i, branch in @branches {
    invariant kept == staying(@grown(), @branches, cut, i)

    if i != cut and hangs_from(@grown(), kept, branch) { kept.push(branch) }
  }

  kept
}

// Of the first `count` branches, all but the one that's cut and those that have lost their parent.
spec fn staying(grown: [Segment], branches: [Branch], cut: Int, count: Int) -> [Branch] {
  if count <= 0 or count > branches.size { return [] }

  (earlier, last) = (staying(grown, branches, cut, count - 1), branches[count - 1])
  has_parent = grown.has(last.parent) or any other in earlier { other.segments.has(last.parent) }
  if count - 1 != cut and has_parent { earlier + [last] } else { earlier }
}

fn hangs_from(grown: [Segment], earlier: [Branch], branch: Branch) -> Bool {
  grown.has(branch.parent) or earlier.any(other => other.segments.has(branch.parent))
}

// The same trunk and branches, with no more of the forks than it takes to hold the branches up.
pub fn Bolt.without_forks(self) -> Bolt {
  claim result.trunk() == @trunk() and result.branches == @branches
  claim result.grown() == @trunk() + stems_for(@trunk(), @forks(), @branches)
  claim result.segments == @trunk() + result.forks() + segments_in(@branches)

  // Nothing is made up, and no fork is left unless a branch needs one.
  claim every segment in result.forks() { @forks().has(segment) }
  claim if all_hang(@trunk(), @branches) { result.segments == @drawn() }

  // A fork that's left has no loose end.
  claim every segment in result.forks() { is_bearing(segment, result.forks(), @branches) }

  grown = @trunk() + stems_of(@trunk(), @forks(), @branches)
  Bolt { ..self, segments: grown + @segments[@grown_size..], grown_size: grown.size }
}

// A branch hangs from it, or another stem does.
spec fn is_bearing(segment: Segment, stems: [Segment], branches: [Branch]) -> Bool {
  branches.any(branch => branch.parent == segment) or stems.any(next => leads_to(segment, next))
}

spec fn leads_to(segment: Segment, next: Segment) -> Bool {
  segment.to == next.from and segment.depth + 1 == next.depth
}

// The stretches of fork that lead to branches which would otherwise hang from nothing.
fn stems_of(trunk: [Segment], forks: [Segment], branches: [Branch]) -> List<Segment> {
  proved require all_hang(trunk + forks, branches)
  claim result == stems_for(trunk, forks, branches) and all_hang(trunk + result, branches)
  claim if all_hang(trunk, branches) { result == [] }
  claim every segment in result { forks.has(segment) and is_bearing(segment, result, branches) }

  var stems = List<Segment>()
  for i, branch in branches {
    invariant stems == stems_for(trunk, forks, branches[..i])
    invariant all_hang(trunk + stems, branches[..i])
    invariant every segment in stems { forks.has(segment) }
    invariant every segment in stems { is_bearing(segment, stems, branches) }

    if hangs_from(trunk, branches[..i], branch) or stems.has(branch.parent) { continue }

    way = way_up(branch.parent, forks)
    missing = way.filter(segment => not stems.has(segment))
    spec before = stems
    stems.extend(missing.reversed())

    prove forks.has(branch.parent)
    prove every segment in way { stems.has(segment) }
    prove every segment in before { stems.has(segment) }
    prove every segment in stems { before.has(segment) or way.has(segment) }
    prove every at in 0..way.size { is_bearing(way[at], stems, branches) }
    prove every segment in before { is_bearing(segment, stems, branches) }
  }

  stems
}

// From a segment of a fork back to the trunk. Each segment comes later than the one it hangs from.
fn way_up(start: Segment, forks: [Segment]) -> List<Segment> {
  claim result == way_through(start, forks) and result.first() == start
  claim every i in 1..result.size { forks.has(result[i]) and leads_to(result[i], result[i - 1]) }

  var way: List<Segment> = [start]
  for segment in reverse forks {
    below = way[way.size - 1]
    if segment.to == below.from and segment.depth == below.depth - 1 { way.push(segment) }
  }

  way
}

// Each branch in turn adds what's missing of its way to the trunk, unless its parent is there.
pub spec fn stems_for(trunk: [Segment], forks: [Segment], branches: [Branch]) -> [Segment] {
  last = branches.last() else return []
  earlier = branches[..branches.size - 1]
  stems = stems_for(trunk, forks, earlier)
  is_on_branch = any other in earlier { other.segments.has(last.parent) }
  if is_on_branch or trunk.has(last.parent) or stems.has(last.parent) { return stems }

  stems + way_through(last.parent, forks).filter(segment => not stems.has(segment)).reversed()
}

// A branch that's drawn from what's showing brings no more of the forks back.
pub proof fn adds_no_stem(trunk: [Segment], forks: [Segment], branches: [Branch], added: Branch) {
  require (trunk + stems_for(trunk, forks, branches) + segments_in(branches)).has(added.parent)
  claim stems_for(trunk, forks, branches + [added]) == stems_for(trunk, forks, branches)
}

spec fn way_through(start: Segment, forks: [Segment]) -> [Segment] {
  claim result.size >= 1

  first = forks.first() else return [start]
  way = way_through(start, forks[1..])
  if leads_to(first, way[way.size - 1]) { way + [first] } else { way }
}

// The trunk and its forks.
pub fn Bolt.grown(self) -> [Segment] {
  claim @segments == result + segments_in(@branches)

  @segments[..@grown_size]
}

pub fn Bolt.trunk(self) -> [Segment] { @segments[..@trunk_size] }
pub fn Bolt.forks(self) -> [Segment] { @segments[@trunk_size..@grown_size] }

// The trunk and the branches, which are all that a hand drew.
pub fn Bolt.drawn(self) -> List<Segment> {
  claim result == @trunk() + segments_in(@branches)

  @trunk() + @segments[@grown_size..]
}

// How many segments a leader passes through to reach the foot and the tip of every branch.
pub fn Bolt.drawn_depth(self) -> Int {
  claim every segment in segments_in(@branches) { segment.depth < result }
  claim if @branches.is_empty() { result == @trunk().size }

  var depth = Int(@trunk_size)
  for segment in @segments[@grown_size..] { depth = max(depth, segment.depth + 1) }

  depth
}

// Where the bolt leaves the cloud.
pub fn Bolt.root(self) -> Point { @segments[0].from }

// Where the bolt meets the ground.
pub fn Bolt.foot(self) -> Point { @segments[@trunk_size - 1].to }
