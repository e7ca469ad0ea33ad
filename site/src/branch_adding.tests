// Drawing branches on the page, and the drags that make none.
import test_tabs { css, wait }
import ./hearing { tenths, thunder_in, top }
import ./samples { long_zigzag, middle_of, steps }
import ./visitor {
  bolt_in, caption, click_at, drag_through, edge_of, figures, goes_through, has_bolt_at,
  hold_through, open_at_size, open_wide, opening_bolt, opening_figures, pixel_of, saved_sound,
  stage, standing_at, touch_through,
}
import ./world { Point }

with test_tabs

fn meters_from(point: Point, x: Int, y: Int) -> Int {
  point.distance_to(Point { x: x * 100, y: y * 100 }) / 100
}

test "a drag from the trunk adds a branch, and keeps every segment, by mouse or by touch" {
  set_time_limit(120s)
  (is_phone, moves) = each((false, 1), (false, 34), (true, 34))
  tab = if is_phone { open_at_size(375, 553, has_touch: true) } else { open_wide() }
  line = steps((330, 1150), (-400, 400), moves)
  if is_phone { touch_through(tab, line) } else { drag_through(tab, line) }

  expect tab.is_visible("Stop")
  segments = bolt_in(tab).segments
  expect segments[..2_065] == opening_bolt().segments and segments.size >= 2_065 + 130
  expect segments[2_065..].all(segment => segment.to.y > 30_000)

  [nearest, first, last, count] = figures(tab) else panic("there are four figures")
  expect 480 <= (nearest.strip_suffix(" m")?.to_int() else 0) <= 520
  expect first is "1.4 s" | "1.5 s" and last == "6.7 s" and count == segments.size.with_commas()
  tab.click("Stop")
  wait(200ms)
  expect has_bolt_at(tab, -400, 400) and not has_bolt_at(tab, -400, 200)
}

test "a branch along the 2 s ring puts a clap in the saved file" {
  set_time_limit(120s)
  tab = open_wide()
  expect top(tenths(thunder_in(saved_sound(tab)))[..28]) == 0.0

  ring = [(-241, 510), (-443, 636), (-676, 686), (-912, 652), (-1122, 541), (-1210, 459)]
  drag_through(tab, [(330, 1150)] + ring)
  expect top(tenths(thunder_in(saved_sound(tab)))[18..23]) >= 8_000
}

test "a drag from a fork's tip adds a branch there, and the bolt isn't dimmed meanwhile" {
  set_time_limit(120s)
  tab = open_wide()
  hold_through(tab, [(-126, 798), (-900, 900)])
  expect tab.count(css(".stroke")) == 1 and tab.count(css(".drawing, .completion")) == 0
  tab.pointer_up()
  [branch] = bolt_in(tab).branches else panic("there should be one branch")
  expect branch.parent.strength < 50 and meters_from(branch.parent.to, -126, 798) < 10
}

test "a drag from the cloud or the open sky, or a ready-made bolt, starts afresh" {
  set_time_limit(120s)
  tab = open_wide()
  drag_through(tab, [(330, 1150), (-400, 400)])
  if each(some((150, 2150)), some((-1500, 1500)), none) is some((x, y)) {
    hold_through(tab, [(x, y), (x, 0)])
    expect tab.count(css(".drawing, .completion")) == 2
    tab.pointer_up()
    expect meters_from(bolt_in(tab).foot(), x, 0) < 4
  } else {
    tab.click("Crack")
  }

  expect bolt_in(tab).branches == [] and bolt_in(tab).grown() != opening_bolt().segments
}

// Nothing of the opening bolt is farther left than this fork's tip.
test "a drag is from the bolt if it begins within 20 pixels" {
  set_time_limit(120s)
  tab = open_wide()
  tip = opening_bolt().segments.min_by(segment => segment.to.x) else panic("there are segments")
  (x, y) = pixel_of(tab, tip.to.x / 100, tip.to.y / 100)
  gap = each(19.0, 21.0)
  tab.point_at(stage, x - gap, y)
  tab.pointer_down()
  tab.point_at(stage, x - 200.0, y)
  tab.pointer_up()
  expect bolt_in(tab).branches.size == if gap < 20.0 { 1 } else { 0 }
}

test "the ground and the figure still walk, right by the bolt" {
  set_time_limit(120s)
  tab = open_wide()
  drag_through(tab, [(640, -20)])
  expect (standing_at(tab) - 640).abs() <= 3
  drag_through(tab, [(640, 100), (1640, 900)])
  expect (standing_at(tab) - 1_640).abs() <= 6 and bolt_in(tab) == opening_bolt()
}

test "a click on the trunk, a short drag from it, and one that's called off change nothing" {
  set_time_limit(120s)
  tab = open_wide()
  for places in [steps((330, 1150), (330, 1150), 1), steps((330, 1150), (230, 1150), 5)] {
    drag_through(tab, places)
    expect caption(tab) == "That was too short. Hold, and drag from the bolt to add a branch."
  }

  hold_through(tab, [(330, 1150), (-1500, 900)])
  tab.press("escape")
  expect tab.count(css(".stroke")) == 0
  tab.pointer_up()
  expect tab.address() == "/" and figures(tab) == opening_figures and tab.is_visible("Strike")
}

test "the picture is fitted to a branch, as it is in a new window" {
  set_time_limit(120s)
  tab = open_at_size(390, 800)
  drag_through(tab, [(720, 600), (1400, 700), (1400, 1900)])
  wait(200ms)
  expect 1_400 < edge_of(tab) == edge_of(open_at_size(390, 800, tab.address()))
}

test "a branch stops where the ink runs out, and no other can be drawn until it's removed" {
  set_time_limit(120s)
  tab = open_wide(long_zigzag)
  expect figures(tab) == ["681 m", "2.0 s", "8.0 s", "6,609"]
  hold_through(tab, steps((-2000, 600), (-2000, 1100), 10))
  expect caption(tab) == "That's the last of the ink. Let go to strike."
  tab.pointer_up()
  [branch] = bolt_in(tab).branches else panic("there should be one branch")
  expect 260 * 100 <= branch.line.tip().distance_to(branch.parent.to) <= 320 * 100

  before = tab.address()
  hold_through(tab, steps((2000, 1000), (2000, 400), 12))
  expect caption(tab).starts_with("The ink is used up.") and tab.count(css(".stroke")) == 0
  tab.pointer_up()
  expect caption(tab).starts_with("The ink is used up.") and tab.address() == before

  click_at(tab, middle_of(branch))
  expect bolt_in(tab).branches == [] and not caption(tab).contains("ink")
  drag_through(tab, steps((2000, 1000), (2000, 400), 12))
  expect bolt_in(tab).branches.size == 1
}

test "a branch that lands nearby is a close strike, until it's clicked" {
  set_time_limit(120s)
  tab = open_wide()
  drag_through(tab, [(330, 1150), (-600, 0)])
  [branch] = bolt_in(tab).branches else panic("there should be one branch")
  expect meters_from(branch.line.tip(), -600, 0) < 4 and tab.texts(css("h2")) == ["A close strike"]
  expect top(tenths(thunder_in(saved_sound(tab)))[..10]) >= 16_000

  tab.click("Stop")
  click_at(tab, middle_of(branch))
  expect tab.texts(css("h2")) == ["Claps and rolls"] and tab.is_visible("Stop")
}

// A drag from the trunk that goes 115 m out and comes back, so many times.
fn trips(count: Int) -> List<(Int, Int)> {
  List.filled_by(2 * count + 1, i => (720 + 115 * (i % 2), 600))
}

test "a small loop changes nothing, doesn't strike, is no step, and says why" {
  set_time_limit(120s)
  tab = open_wide()
  tab.click("Forks")
  tab.click("Forks")
  tab.click("Stop")
  before = tab.address()
  drag_through(
    tab,
    each(trips(1), [(720, 600), (800, 660), (840, 600), (800, 540), (720, 600)], trips(60)),
  )

  expect figures(tab) == opening_figures and tab.address() == before and tab.is_visible("Strike")
  expect caption(tab) == "That branch would be too short to see. Drag farther from the bolt."
  tab.back()
  expect figures(tab)[3] == "569"
}

test "a branch that gets 100 m away is added, even if it comes back, and a click removes it" {
  set_time_limit(120s)
  tab = open_wide()
  hand: List<(Int, Int)> = each([(720, 600), (1020, 600), (720, 600)], [(720, 600), (880, 600)])
  drag_through(tab, hand)
  expect figures(tab) != opening_figures and tab.is_visible("Stop")
  drag_through(tab, [hand[1]])
  expect figures(tab) == opening_figures
}

test "a link that was sent with a small loop opens as it did, and can take another branch" {
  set_time_limit(120s)
  code = "AgAFAAEBAAAAC_1EAAAAlghmAaQGQAFKBH4C0AJYAoAAAAAFAAEZQAAA6mAAARlXAADoLGQAAAGh3QHkUQADAtA"
    + "CUgNEAlYC0QJW"
  tab = open_wide("/#{code}")
  expect figures(tab) == ["985 m", "2.9 s", "6.7 s", "2,066"]
  drag_through(tab, [(330, 1150), (-400, 400)])
  expect bolt_in(tab).branches.size == 2
}

test "a branch turns at the picture's edge, and ends at 2.4 km, though the hand passes both" {
  set_time_limit(120s)
  tab = open_wide()
  drag_through(tab, [(720, 600), (2990, 900), (2000, 1500), (2000, 2520)])
  [branch] = bolt_in(tab).branches else panic("there should be one branch")
  expect goes_through(branch.line, [(720, 600), (2912, 900), (2000, 1500), (2000, 2400)])
}
