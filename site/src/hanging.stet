// Hangs branches from a bolt, and removes them.
part of bolt

// Each hangs from the trunk, a fork or an earlier branch, so none can hold itself up.
pub spec fn all_hang(grown: [Segment], branches: [Branch]) -> Bool {
  every i, branch in branches {
    grown.has(branch.parent) or any j in 0..i { branches[j].segments.has(branch.parent) }
  }
}

// The same trunk and forks, with just these branches.
pub fn Bolt.with_branches(self, branches: [Branch]) -> Bolt {
  require @can_hold(branches)
  claim result.branches == branches and result.segments == @grown() + segments_in(branches)
  claim result.grown() == @grown() and result.trunk() == @trunk()

  Bolt { ..self, segments: @grown() + branches.flat_map(branch => branch.segments), branches }
}

pub fn Bolt.can_hold(self, branches: [Branch]) -> Bool {
  claim result == all_hang(@grown(), branches)

  for i, branch in branches {
    if not hangs_from(@grown(), branches[..i], branch) { return false }
  }

  true
}

// Which branch this segment is in, or none if it's in the trunk or a fork.
pub fn Bolt.branch_with(self, segment: Segment) -> Int? {
  claim if result is some(found) { @branches.get(found)?.segments.has(segment) == true }
  claim (result is none) == not segments_in(@branches).has(segment)

  @branches.find_where(branch => branch.segments.has(segment))
}

// The branches that stay when the one at `cut` is removed, in their order.
pub fn Bolt.branches_without(self, cut: Int) -> List<Branch> {
  require 0 <= cut < @branches.size
  claim result == staying(@grown(), @branches, cut, @branches.size)

  // Nothing is left hanging in the air, and nothing that hangs from the trunk or a fork is lost.
  claim all_hang(@grown(), result)
  claim every i, branch in @branches {
    i == cut or not @grown().has(branch.parent) or result.has(branch)
  }

  var kept = List<Branch>()
  for i, branch in @branches {
    invariant kept == staying(@grown(), @branches, cut, i)

    if i != cut and hangs_from(@grown(), kept, branch) { kept.push(branch) }
  }

  kept
}

// Of the first `count` branches, all but the one that's cut and those that have lost their parent.
spec fn staying(grown: [Segment], branches: [Branch], cut: Int, count: Int) -> [Branch] {
  if count <= 0 or count > branches.size { return [] }

  (earlier, last) = (staying(grown, branches, cut, count - 1), branches[count - 1])
  has_parent = grown.has(last.parent) or any other in earlier { other.segments.has(last.parent) }
  if count - 1 != cut and has_parent { earlier + [last] } else { earlier }
}

fn hangs_from(grown: [Segment], earlier: [Branch], branch: Branch) -> Bool {
  grown.has(branch.parent) or earlier.any(other => other.segments.has(branch.parent))
}
