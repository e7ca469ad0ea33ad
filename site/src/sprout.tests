import ./samples { Corner, Position, Stride, in_moves, path_from, place }
import ./world { Point }

fn sprout_from(root: (Int, Int), hand: [(Int, Int)], ink: Size = 12_000) -> Sprout {
  end = Point.nearest(place(root.0, root.1))
  parent = Segment { from: end, to: end, strength: 100, depth: 0 }
  var sprout = Sprout(parent, place(hand[0].0, hand[0].1), ink * 100, 4_500.0)
  for (x, y) in hand[1..] { sprout.move_to(place(x, y)) }

  sprout
}

// The branch's line in meters, which is empty if there's no branch.
fn drawn(root: (Int, Int), hand: [(Int, Int)], ink: Size = 12_000) -> List<(Int, Int)> {
  branch = sprout_from(root, hand, ink: ink).branch(1) catch _ { return [] }
  branch.line.points.map(point => (point.x / 100, point.y / 100))
}

fn rightward(to: Int, stride: Int) -> List<(Int, Int)> {
  List.filled_by(to.ceil_div(stride) + 1, i => (min(i * stride, to), 900))
}

test "a branch ends where the hand lets go, however fast it moved" {
  expect drawn((0, 900), rightward(517, each(1, 7, 39, 50, 600))).last() == some((517, 900))
}

test "a branch leads from the bolt to where the hand began, and on from there" {
  expect drawn((0, 900), [(90, 900), (90, 500)]) == [(0, 900), (90, 900), (90, 500)]
  expect drawn((0, 900), [(20, 900), (20, 500)]) == [(0, 900), (20, 500)]
}

test "the hand has to draw 150 m itself" {
  stride = each(1, 50, 200)
  expect drawn((each(0, -250), 900), rightward(149, stride)) == []
  expect drawn((0, 900), rightward(150, stride)).last() == some((150, 900))
}

test "a branch ends where it first lands, even after a step of under 40 m" {
  expect drawn((0, 900), [(0, 900), (100, -80), (900, 500)]) == [(0, 900), (92, 0)]
  expect drawn((0, 900), [(0, 900), (0, 20), (0, -5), (0, 700)]) == [(0, 900), (0, 20), (0, 0)]
}

test "a branch from the bolt's foot hasn't landed until it comes back down" {
  expect drawn((0, 0), [(0, 10), (200, 500), (400, 0)]) == [(0, 0), (200, 500), (400, 0)]
}

test "a branch that's begun just above the ground doesn't land at its start, away from the bolt" {
  hand = [(90, each(0, 20)), (90, -10), (90, 300)]
  expect drawn((0, 30), hand).last() == some((90, 300))
}

test "a branch stops where the ink runs out, however fast the hand moved" {
  (ink, stride) = (each(150, 155, 318), each(1, 7, 50, 140, 900))
  hand = rightward(900, stride) + [(0, 100)]
  expect sprout_from((0, 900), hand, ink: ink).is_out_of_ink
  expect drawn((0, 900), hand, ink: ink).last() == some((ink, 900))
  expect drawn((0, 900), hand, ink: 149) == []
}

test "a refusal says why, and a lack of ink comes first" {
  expect sprout_from((0, 900), rightward(each(100, 900), 50), ink: 149).branch(1) fails :no_ink
  expect sprout_from((0, 900), rightward(149, 50), ink: 150).branch(1) fails :too_short
  expect sprout_from((0, 900), [(0, 900), (90, 900), (0, 900)]).branch(1) fails :too_close
}

test "the last of the ink makes a branch, though some goes on the way to the hand" {
  expect drawn((-100, 900), rightward(400, 10), ink: 160).last() == some((60, 900))
}

test "a branch is cut at 2.4 km, or pressed flat there if it comes back down" {
  up: List<(Int, Int)> = [(0, 1900), (300, 2900), (900, 2900)]
  expect drawn((0, 1900), up) == [(0, 1900), (150, 2400)]
  expect drawn((0, 1900), up + [(900, 2000)]) == [(0, 1900), (300, 2400), (900, 2400), (900, 2000)]

  // What's left out uses no ink, and ink that runs out up there leaves the end where it went up.
  expect not sprout_from((0, 1900), up, ink: 600).is_out_of_ink
  expect drawn((0, 1900), up + [(900, 2000)], ink: 900) == [(0, 1900), (150, 2400)]
}

type Ink = Int where 0 <= it <= 3_000

test "any branch is within its ink, ends at the hand unless it's stopped, and fits in a link" (
  root: Point,
  positions: List<Position>,
  ink: Ink,
  is_slow: Bool,
) {
  (x, y) = (root.x / 200, 300 + root.y / 200)
  shrink = if is_slow { 40 } else { 4 }
  hand =
    [(x + 60, y)] + positions.map(position => (x + position.x / shrink, y + position.y / shrink))
  sprout = sprout_from((x, y), hand, ink: ink)
  branch = sprout.branch(1) catch _ { return }
  expect 15_000 <= branch.line.length <= ink * 100
  expect Stroke.through(branch.line.points.map(point => point.in_meters())) == branch.line
  if not sprout.is_out_of_ink {
    expect (branch.line.tip().x / 100, branch.line.tip().y / 100) == hand[hand.size - 1]
  }
}

test "a line and a branch end where the hand's path first meets the ground, at any speed" (
  corners: List<Corner>,
  stride: Stride,
) {
  path = path_from((0, 300), corners)
  down = path.find_where(((_, y)) => y <= 0) else return
  (from, to) = (place(path[down - 1].0, path[down - 1].1), place(path[down].0, path[down].1))
  sprout = sprout_from((60, 350), in_moves(path, stride))
  for line in [sprout.pen.line, sprout.line] {
    // The hand's places are cut to whole meters, and the tip is rounded to one.
    (along, offset) = (to - from, line.tip().in_meters() - from)
    expect line.tip().y == 0
    expect (offset.x * along.y - offset.y * along.x).abs() / along.length() <= 2.0
  }
}

test "any scribble by the bolt makes a branch that's 100 m out, or none if it keeps close" (
  corners: List<Corner>,
  seed: u32,
) {
  hand = path_from((0, 0), corners).map(((x, y)) => (x / 3, 900 + y / 3))
  sprout = sprout_from((0, 900), hand + each([], [(0, 900)]))
  if sprout.branch(seed) returns branch {
    ends = branch.segments.map(segment => segment.to.in_meters() - place(0, 900))
    expect ends.any(end => end.length() >= 100.0)
  } else if sprout.line.is_long_enough() {
    // A branch passes through its line's tip, and through the first point that's 130 m out.
    offsets = sprout.line.points.map(point => (point.in_meters() - place(0, 900)).length())
    expect offsets.all(offset => offset < 130.0) and offsets[offsets.size - 1] < 100.0
  }
}
