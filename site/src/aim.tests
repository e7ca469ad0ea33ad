// Drawing branches on the page, and removing them.
import test_tabs { BrowserTab, css, wait }
import ./branch { Branch }
import ./hearing { tenths, thunder_in, top }
import ./samples { steps, three_lines }
import ./visitor {
  bolt_in, caption, drag_through, figures, has_bolt_at, hold_through, open_at_size, open_wide,
  opening_bolt, opening_figures, opening_with, pixel_of, point_to, saved_sound, stage, standing_at,
  touch_through,
}
import ./world { Point }

with test_tabs

fn click_at(tab: BrowserTab, place: (Int, Int)) { drag_through(tab, [place]) }

fn middle_of(branch: Branch) -> (Int, Int) {
  end = branch.segments[branch.segments.size / 2].to
  (end.x / 100, end.y / 100)
}

fn meters_from(point: Point, x: Int, y: Int) -> Int {
  point.distance_to(Point { x: x * 100, y: y * 100 }) / 100
}

test "a drag from the trunk adds a branch, and keeps every segment, by mouse or by touch" {
  set_time_limit(120s)
  (is_phone, moves) = each((false, 1), (false, 34), (true, 34))
  tab = if is_phone { open_at_size(375, 553, has_touch: true) } else { open_wide() }
  line = steps((330, 1150), (-400, 400), moves)
  if is_phone { touch_through(tab, line) } else { drag_through(tab, line) }

  expect tab.is_visible("Stop")
  segments = bolt_in(tab).segments
  expect segments[..2_065] == opening_bolt().segments and segments.size >= 2_065 + 130
  expect segments[2_065..].all(segment => segment.to.y > 30_000)

  [nearest, first, last, count] = figures(tab) else panic("there are four figures")
  expect 480 <= (nearest.strip_suffix(" m")?.to_int() else 0) <= 520
  expect first is "1.4 s" | "1.5 s" and last == "6.7 s" and count == segments.size.with_commas()
  tab.click("Stop")
  wait(200ms)
  expect has_bolt_at(tab, -400, 400) and not has_bolt_at(tab, -400, 200)
}

test "a branch along the 2 s ring puts a clap in the saved file" {
  set_time_limit(120s)
  tab = open_wide()
  expect top(tenths(thunder_in(saved_sound(tab)))[..28]) == 0.0

  ring = [(-241, 510), (-443, 636), (-676, 686), (-912, 652), (-1122, 541), (-1210, 459)]
  drag_through(tab, [(330, 1150)] + ring)
  expect top(tenths(thunder_in(saved_sound(tab)))[18..23]) >= 8_000
}

test "a drag from a fork's tip adds a branch there, and the bolt isn't dimmed meanwhile" {
  set_time_limit(120s)
  tab = open_wide()
  hold_through(tab, [(-126, 798), (-900, 900)])
  expect tab.count(css(".stroke")) == 1 and tab.count(css(".drawing, .completion")) == 0
  tab.pointer_up()
  [branch] = bolt_in(tab).branches else panic("there should be one branch")
  expect branch.parent.strength < 50 and meters_from(branch.parent.to, -126, 798) < 10
}

test "a drag from the cloud or the open sky, or a ready-made bolt, starts afresh" {
  set_time_limit(120s)
  tab = open_wide()
  drag_through(tab, [(330, 1150), (-400, 400)])
  if each(some((150, 2150)), some((-1500, 1500)), none) is some((x, y)) {
    hold_through(tab, [(x, y), (x, 0)])
    expect tab.count(css(".drawing, .completion")) == 2
    tab.pointer_up()
    expect meters_from(bolt_in(tab).foot(), x, 0) < 4
  } else {
    tab.click("Crack")
  }

  expect bolt_in(tab).branches == [] and bolt_in(tab).grown() != opening_bolt().segments
}

// Nothing of the opening bolt is farther left than this fork's tip.
test "a drag is from the bolt if it begins within 20 pixels" {
  set_time_limit(120s)
  tab = open_wide()
  tip = opening_bolt().segments.min_by(segment => segment.to.x) else panic("there are segments")
  (x, y) = pixel_of(tab, tip.to.x / 100, tip.to.y / 100)
  gap = each(19.0, 21.0)
  tab.point_at(stage, x - gap, y)
  tab.pointer_down()
  tab.point_at(stage, x - 200.0, y)
  tab.pointer_up()
  expect bolt_in(tab).branches.size == if gap < 20.0 { 1 } else { 0 }
}

test "the ground and the figure still walk, right by the bolt" {
  set_time_limit(120s)
  tab = open_wide()
  drag_through(tab, [(640, -20)])
  expect (standing_at(tab) - 640).abs() <= 3
  drag_through(tab, [(640, 100), (1640, 900)])
  expect (standing_at(tab) - 1_640).abs() <= 6 and bolt_in(tab) == opening_bolt()
}

test "a click on the trunk, a short drag from it, and one that's called off change nothing" {
  set_time_limit(120s)
  tab = open_wide()
  for places in [steps((330, 1150), (330, 1150), 1), steps((330, 1150), (230, 1150), 5)] {
    drag_through(tab, places)
    expect caption(tab) == "That was too short. Hold, and drag from the bolt to add a branch."
  }

  hold_through(tab, [(330, 1150), (-1500, 900)])
  tab.press("escape")
  expect tab.count(css(".stroke")) == 0
  tab.pointer_up()
  expect tab.address() == "/" and figures(tab) == opening_figures and tab.is_visible("Strike")
}

test "the picture is fitted to a branch, as it is in a new window" {
  set_time_limit(120s)
  tab = open_at_size(390, 800)
  drag_through(tab, [(720, 600), (1400, 700), (1400, 1900)])
  wait(200ms)
  expect 1_400 < visitor.reach_of(tab) == visitor.reach_of(open_at_size(390, 800, tab.address()))
}

// Its line leaves 318 m of ink.
const long_zigzag = "/#AQAAAAUAAAAAAAAINAfQBwj4MAV4B9AD6PgwAlj4MAAAAAY"

test "a branch stops where the ink runs out, and no other can be drawn until it's removed" {
  set_time_limit(120s)
  tab = open_wide(long_zigzag)
  expect figures(tab) == ["681 m", "2.0 s", "8.0 s", "6,609"]
  hold_through(tab, steps((-2000, 600), (-2000, 1100), 10))
  expect caption(tab) == "That's the last of the ink. Let go to strike."
  tab.pointer_up()
  [branch] = bolt_in(tab).branches else panic("there should be one branch")
  expect 260 * 100 <= branch.line.tip().distance_to(branch.parent.to) <= 320 * 100

  before = tab.address()
  hold_through(tab, steps((2000, 1000), (2000, 400), 12))
  expect caption(tab).starts_with("The ink is used up.") and tab.count(css(".stroke")) == 0
  tab.pointer_up()
  expect caption(tab).starts_with("The ink is used up.") and tab.address() == before

  click_at(tab, middle_of(branch))
  expect bolt_in(tab).branches == [] and not caption(tab).contains("ink")
  drag_through(tab, steps((2000, 1000), (2000, 400), 12))
  expect bolt_in(tab).branches.size == 1
}

test "a branch that lands nearby is a close strike, until it's clicked" {
  set_time_limit(120s)
  tab = open_wide()
  drag_through(tab, [(330, 1150), (-600, 0)])
  [branch] = bolt_in(tab).branches else panic("there should be one branch")
  expect meters_from(branch.line.tip(), -600, 0) < 4 and tab.texts(css("h2")) == ["A close strike"]
  expect top(tenths(thunder_in(saved_sound(tab)))[..10]) >= 16_000

  tab.click("Stop")
  click_at(tab, middle_of(branch))
  expect tab.texts(css("h2")) == ["Claps and rolls"] and tab.is_visible("Stop")
}

// The first of the three lines, 200 m before its tip.
const on_first = (-260, 543)

test "a click removes a branch and what hangs from it, and each change is a step" {
  set_time_limit(3m)
  tab = open_wide()
  opening_sound = saved_sound(tab)
  for line in three_lines { drag_through(tab, line) }

  all_three = bolt_in(tab)
  expect all_three.branches.size == 3
  click_at(tab, on_first)
  just_third = bolt_in(tab)
  expect just_third.segments == opening_bolt().segments + all_three.branches[2].segments
  expect figures(tab)[..3] == ["985 m", "2.9 s", "9.5 s"]

  click_at(tab, middle_of(all_three.branches[2]))
  expect saved_sound(tab) == opening_sound and figures(tab) == opening_figures

  for (is_back, bolt) in [(true, just_third), (true, all_three), (false, just_third)] {
    if is_back { tab.back() } else { tab.forward() }
    expect bolt_in(tab) == bolt and figures(tab)[3] == bolt.segments.size.with_commas()
  }
}

test "a copied link brings its branches to another window, and is broken if it's cut short" {
  set_time_limit(3m)
  tab = open_wide()
  for line in three_lines { drag_through(tab, line) }

  drag_through(tab, [(300, -100)])
  tab.click("Copy link")
  code = tab.copied()?.cut('#').1 else panic("no link was copied")
  friend = open_at_size(1_500, 700, "/#{code}")
  expect bolt_in(friend) == bolt_in(tab) and standing_at(friend) == standing_at(tab)
  expect figures(friend) == figures(tab) and saved_sound(friend) == saved_sound(tab)

  click_at(friend, on_first)
  expect bolt_in(friend).branches == [bolt_in(tab).branches[2]]

  friend.visit("/#{code.first_bytes(code.size - 3)}")
  expect friend.has_text(css(".toasts"), "That link has no bolt in it.")
}

test "a tap removes a branch on a phone, even up in the cloud" {
  set_time_limit(120s)
  sketch = opening_with([[(330, 1150), (-1200, 1400), (-1200, 2300)]])
  tab = open_at_size(375, 553, "/#{sketch.code()}", has_touch: true)
  touch_through(tab, each([(-1200, 1700)], [(-1200, 2250), (-1160, 2230)]))
  expect figures(tab) == opening_figures and tab.is_visible("Stop")
}

test "a press that moves 5 pixels removes nothing, even if it comes back" {
  set_time_limit(120s)
  sketch = opening_with(three_lines)
  tab = open_wide("/#{sketch.code()}")
  (x, y) = pixel_of(tab, 2500, 600)
  stray = each(4.0, 6.0)
  tab.point_at(stage, x, y)
  tab.pointer_down()
  tab.point_at(stage, x + stray, y)
  expect tab.count(css(".stroke")) == if stray < 5.0 { 0 } else { 1 }
  tab.point_at(stage, x, y)
  tab.pointer_up()
  expect bolt_in(tab).branches.size == if stray < 5.0 { 2 } else { 3 }
}

test "a click beside a branch removes nothing if the trunk is nearer, or if it's called off" {
  set_time_limit(120s)
  sketch = opening_with(three_lines)
  tab = open_wide("/#{sketch.code()}")
  click_at(tab, (670, 560))
  hold_through(tab, [(2500, 600)])
  tab.press("escape")
  tab.pointer_up()
  expect tab.address() == "/#{sketch.code()}" and tab.is_visible("Strike")
}

test "a second finger's tap removes nothing while the first draws a branch" {
  set_time_limit(120s)
  sketch = opening_with(three_lines)
  tab = open_wide("/#{sketch.code()}")
  ((x, y), (other_x, other_y)) = (pixel_of(tab, 2500, 600), pixel_of(tab, -1200, 600))
  tab.finger_down(stage, x, y)
  tab.finger_down(stage, other_x, other_y, finger: 2)
  tab.finger_up(finger: 2)
  tab.finger_move(stage, x, y - 100.0)
  tab.finger_up()
  branches = bolt_in(tab).branches
  expect branches.size == 4 and branches[..3] == sketch.branches
}

// How many places are marked for a branch to begin, and how many branches for removal.
fn hints(tab: BrowserTab) -> (Int, Int) {
  (tab.count(css(".bud")), tab.count(css(".removal polyline")))
}

test "a mouse shows where a branch would begin, and which ones a click would remove" {
  set_time_limit(120s)
  into_cloud: List<(Int, Int)> = [(2500, 600), (2500, 2300)]
  tab = open_wide("/#{opening_with(three_lines + [into_cloud]).code()}")
  for (place, shown) in [
    ((420, 1600), (1, 0)),
    ((-126, 798), (1, 0)),
    (on_first, (1, 2)),
    ((-1200, 600), (1, 1)),
    ((2500, 2300), (0, 1)),
    ((150, 2150), (0, 0)),
    ((640, -20), (0, 0)),
    ((-2000, 1500), (0, 0)),
  ] {
    point_to(tab, place.0, place.1)
    expect (place, hints(tab)) == (place, shown)
  }

  // The marks are on the branch, which ends here, and not under the mouse.
  point_to(tab, -1270, 600)
  (bud, going) = (tab.bounding_box(css(".bud")), tab.bounding_box(css(".removal polyline")))
  ((tip, _), (joint, _)) = (pixel_of(tab, -1200, 600), pixel_of(tab, -400, 400))
  expect (bud.x + bud.width / 2.0).is_near(tip, 4.0)
  expect going.x.is_near(tip, 8.0) and (going.x + going.width).is_near(joint, 8.0)

  tab.hover("Strike")
  expect hints(tab) == (0, 0)
}

test "the marks stay for a click, and go with a drag or with their branch" {
  set_time_limit(120s)
  tab = open_wide("/#{opening_with(three_lines).code()}")
  hold_through(tab, [(2500, 600)])
  expect hints(tab) == (1, 1)
  tab.pointer_up()
  expect hints(tab) == (0, 0)

  tab.back()
  expect hints(tab) == (1, 1)
  tab.forward()
  expect hints(tab) == (0, 0)

  hold_through(tab, [on_first, (-1200, 600)])
  expect hints(tab) == (0, 0)
}

test "a new branch strikes with no mark over it, until the mouse moves on or the thunder ends" {
  set_time_limit(120s)
  tab = open_wide()
  drag_through(tab, [(720, 600), (2500, 600)])
  point_to(tab, 2490, 600)
  expect hints(tab) == (0, 0)
  if each(true, false) { point_to(tab, 2450, 600) } else { tab.press("escape") }
  expect hints(tab) == (1, 1)
}

test "a finger leaves no marks, and with no ink there's no place to begin" {
  set_time_limit(120s)
  tab = open_wide(long_zigzag, has_touch: true)
  touch_through(tab, steps((-2000, 600), (-2000, 1100), 10))
  expect bolt_in(tab).branches.size == 1 and hints(tab) == (0, 0)
  point_to(tab, -2000, 900)
  expect hints(tab) == (0, 1)
}

// The caption, which has to keep clear of the figure on the narrowest screen.
fn advice(tab: BrowserTab) -> Text {
  expect not tab.bounding_box(css(".caption")).overlaps(tab.bounding_box(visitor.listener))
  caption(tab)
}

test "the caption says how to add a branch after a strike, and how to remove one that's there" {
  set_time_limit(120s)
  tab = open_at_size(320, 568, has_touch: true)
  tab.click("Strike")
  wait(1s)
  tab.click("Stop")
  expect advice(tab).ends_with("or drag from it to add a branch.")

  touch_through(tab, [(720, 600), (1500, 900)])
  tab.click("Stop")
  expect advice(tab) == "Drag from the bolt to add a branch. Click or tap one to remove it."

  tab.reload()
  wait(200ms)
  expect advice(tab) == "Turn your sound on, and press Strike. Click or tap a branch to remove it."
}

test "the caption doesn't offer a branch when there's no ink for one" {
  set_time_limit(120s)
  tab = open_wide(long_zigzag)
  drag_through(tab, [(-2000, 600), (-2000, 1100)])
  tab.click("Stop")
  expect caption(tab) == "The ink is used up. Click or tap a branch to remove it."

  drag_through(tab, [(-2500, 2100), (2450, 2100), (-2500, 2100), (2450, 2100), (2450, 2000)])
  wait(1s)
  tab.click("Stop")
  expect caption(tab) == "Now hear the same bolt from somewhere else, or draw another."
}
