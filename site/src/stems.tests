import ./samples { Position, branched, fork_line, loose_segments, place, three_lines, upright_bolt }
import ./visitor { opening_bolt }

test "without its forks, a bolt is its trunk and its branches" {
  expect opening_bolt().without_forks().segments == opening_bolt().segments[..569]

  bolt = branched(opening_bolt(), three_lines)
  expect bolt.without_forks().segments == bolt.segments[..569] + bolt.segments[2_065..]
}

test "a branch from a fork keeps the one way from the trunk to itself" {
  bolt = branched(opening_bolt(), [fork_line])
  bare = bolt.without_forks()
  stem = bare.forks()
  expect bare.segments == bolt.trunk() + stem + bolt.branches[0].segments
  expect bolt.trunk().any(segment => segment.to == stem[0].from)
  expect every i in 1..stem.size { stem[i - 1].to == stem[i].from }
  expect stem.last() == bolt.branches[0].parent
}

// A slow model, which snips off every loose end of a fork until there are none.
fn snipped(bolt: Bolt) -> List<Segment> {
  var segments = copy bolt.segments
  drawn = Set.of(bolt.drawn())
  loop {
    starts = Set.of(segments.map(segment => (segment.from, segment.depth)))
    before = segments.size
    segments.retain(segment => drawn.has(segment) or starts.has((segment.to, segment.depth + 1)))
    if segments.size == before { return segments }
  }
}

fn in_order(segments: [Segment]) -> List<Segment> {
  segments.sorted_by(segment => (segment.depth, segment.to.x, segment.to.y))
}

// It hangs from the segment that's so many thousandths of the way through the bolt.
data Offshoot { share: Int where 0 <= it < 1_000, to: Position }

test "leaving out the forks is the same as snipping off their loose ends" (
  seed: u32,
  offshoots: List<Offshoot>,
) {
  set_time_limit(120s)
  var bolt = upright_bolt(seed)
  for offshoot in offshoots[..min(offshoots.size, 10)] {
    parent = bolt.segments[bolt.segments.size * offshoot.share / 1_000]
    tip = place(offshoot.to.x / 8, offshoot.to.y)
    line = Stroke.through([parent.to.in_meters(), tip]) else continue
    if line.is_long_enough() {
      bolt = bolt.with_branches(bolt.branches + [Branch(parent, line, 1)])
    }
  }

  bare = bolt.without_forks()
  expect in_order(bare.segments) == in_order(snipped(bolt))
  expect loose_segments(bare) == []
}

test "branches all over the forks and their twigs share their stems" {
  set_time_limit(120s)
  lines: List<List<(Int, Int)>> = opening_bolt().forks().chunks(40).map(run => {
    end = run[run.size - 1].to
    [(end.x / 100, end.y / 100), (end.x / 100 + 160, end.y / 100)]
  })

  bolt = branched(opening_bolt(), if each(true, false) { lines } else { lines.reversed() })
  bare = bolt.without_forks()
  expect in_order(bare.segments) == in_order(snipped(bolt))
  expect 1_000 < bare.forks().size < bolt.forks().size
}
