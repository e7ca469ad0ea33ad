// A bolt with its forks left out. A stem is the stretch of fork that has to stay, because it leads
// from the trunk to a branch.
part of bolt

// The same trunk and branches, with no more of the forks than it takes to hold the branches up.
pub fn Bolt.without_forks(self) -> Bolt {
  claim result.trunk() == @trunk() and result.branches == @branches
  claim result.grown() == @trunk() + stems_for(@trunk(), @forks(), @branches)
  claim result.segments == @trunk() + result.forks() + segments_in(@branches)

  // Nothing is made up, and no fork is left unless a branch needs one.
  claim every segment in result.forks() { @forks().has(segment) }
  claim if all_hang(@trunk(), @branches) { result.segments == @drawn() }

  // A fork that's left has no loose end.
  claim every segment in result.forks() { is_bearing(segment, result.forks(), @branches) }

  grown = @trunk() + stems_of(@trunk(), @forks(), @branches)
  Bolt { ..self, segments: grown + @segments[@grown_size..], grown_size: grown.size }
}

// A branch hangs from it, or another stem does.
spec fn is_bearing(segment: Segment, stems: [Segment], branches: [Branch]) -> Bool {
  branches.any(branch => branch.parent == segment) or stems.any(next => leads_to(segment, next))
}

spec fn leads_to(segment: Segment, next: Segment) -> Bool {
  segment.to == next.from and segment.depth + 1 == next.depth
}

// The stretches of fork that lead to branches which would otherwise hang from nothing.
fn stems_of(trunk: [Segment], forks: [Segment], branches: [Branch]) -> List<Segment> {
  proved require all_hang(trunk + forks, branches)
  claim result == stems_for(trunk, forks, branches) and all_hang(trunk + result, branches)
  claim if all_hang(trunk, branches) { result == [] }
  claim every segment in result { forks.has(segment) and is_bearing(segment, result, branches) }

  var stems = List<Segment>()
  for i, branch in branches {
    invariant stems == stems_for(trunk, forks, branches[..i])
    invariant all_hang(trunk + stems, branches[..i])
    invariant every segment in stems { forks.has(segment) }
    invariant every segment in stems { is_bearing(segment, stems, branches) }

    if hangs_from(trunk, branches[..i], branch) or stems.has(branch.parent) { continue }

    way = way_up(branch.parent, forks)
    missing = way.filter(segment => not stems.has(segment))
    spec before = stems
    stems.extend(missing.reversed())

    prove forks.has(branch.parent)
    prove every segment in way { stems.has(segment) }
    prove every segment in before { stems.has(segment) }
    prove every segment in stems { before.has(segment) or way.has(segment) }
    prove every at in 0..way.size { is_bearing(way[at], stems, branches) }
    prove every segment in before { is_bearing(segment, stems, branches) }
  }

  stems
}

// From a segment of a fork back to the trunk. Each segment comes later than the one it hangs from.
fn way_up(start: Segment, forks: [Segment]) -> List<Segment> {
  claim result == way_through(start, forks) and result.first() == start
  claim every i in 1..result.size { forks.has(result[i]) and leads_to(result[i], result[i - 1]) }

  var way: List<Segment> = [start]
  for segment in reverse forks {
    below = way[way.size - 1]
    if segment.to == below.from and segment.depth == below.depth - 1 { way.push(segment) }
  }

  way
}

// Each branch in turn adds what's missing of its way to the trunk, unless its parent is there.
pub spec fn stems_for(trunk: [Segment], forks: [Segment], branches: [Branch]) -> [Segment] {
  last = branches.last() else return []
  earlier = branches[..branches.size - 1]
  stems = stems_for(trunk, forks, earlier)
  is_on_branch = any other in earlier { other.segments.has(last.parent) }
  if is_on_branch or trunk.has(last.parent) or stems.has(last.parent) { return stems }

  stems + way_through(last.parent, forks).filter(segment => not stems.has(segment)).reversed()
}

// A branch that's drawn from what's showing brings no more of the forks back.
pub proof fn adds_no_stem(trunk: [Segment], forks: [Segment], branches: [Branch], added: Branch) {
  require (trunk + stems_for(trunk, forks, branches) + segments_in(branches)).has(added.parent)
  claim stems_for(trunk, forks, branches + [added]) == stems_for(trunk, forks, branches)
}

spec fn way_through(start: Segment, forks: [Segment]) -> [Segment] {
  claim result.size >= 1

  first = forks.first() else return [start]
  way = way_through(start, forks[1..])
  if leads_to(first, way[way.size - 1]) { way + [first] } else { way }
}
