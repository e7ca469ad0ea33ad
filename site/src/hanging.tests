import ./samples { Position, branched, loose_segments, place, three_lines }
import ./visitor { opening_bolt }

test "removing a branch takes what hangs from it, and nothing else" {
  bolt = branched(opening_bolt(), three_lines)
  [first, second, third] = bolt.branches else panic("there are three branches")
  expect bolt.segments
    == opening_bolt().segments + first.segments + second.segments + third.segments
  expect bolt.branches_without(0) == [third]
  expect bolt.branches_without(1) == [first, third]
  expect bolt.branches_without(2) == [first, second]
  expect bolt.with_branches([]) == opening_bolt()
}

test "a bolt can't hold a branch without its parent, or before it" {
  bolt = branched(opening_bolt(), three_lines)
  [first, second, third] = bolt.branches else panic("there are three branches")
  expect bolt.can_hold([third, first, second])
  expect not bolt.can_hold([second, third]) and not bolt.can_hold([second, first])
}

// A new branch hangs from the grown bolt, or from a branch that's there.
type Change = add(owner: u8, segment: u16, to: Position) | remove(u8)

// `family` has the turns at which it and all that it hangs from were added.
data Planted { family: List<Int>, segments: List<Segment> }

test "any adding and removing agrees with a family tree" (changes: List<Change>) {
  set_time_limit(120s)
  grown = opening_bolt()
  var bolt = copy grown, tree = List<Planted>()
  for turn, change in changes[..min(changes.size, 16)] {
    match change {
      :add(owner, segment, to) => {
        holder = tree.get(Int(owner) % (tree.size + 1))
          else Planted { family: [], segments: grown.segments }
        parent = holder.segments[Int(segment) % holder.segments.size]
        line = Stroke.through([parent.to.in_meters(), place(to.x, to.y)]) else continue
        if not line.is_long_enough() { continue }

        branch = Branch(parent, line, u32(turn))
        tree.push(Planted { family: holder.family + [turn], segments: branch.segments })
        bolt = bolt.with_branches(bolt.branches + [branch])
      }
      :remove(pick) => {
        if tree.is_empty() { continue }

        cut = Int(pick) % tree.size
        born = tree[cut].family[tree[cut].family.size - 1]
        tree.retain(planted => not planted.family.has(born))
        bolt = bolt.with_branches(bolt.branches_without(cut))
      }
    }

    expect bolt.segments == grown.segments + tree.flat_map(planted => planted.segments)
  }

  expect loose_segments(bolt) == []
}
