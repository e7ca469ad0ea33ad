// Removing branches on the page, by a click or a tap.
import test_tabs { css }
import ./samples { long_zigzag, middle_of, on_first_line, three_lines }
import ./sketch { Sketch }
import ./visitor {
  address_of, bolt_in, caption, click_at, drag_through, figures, hold_through, open_at_size,
  open_wide, opening_bolt, opening_figures, opening_with, pixel_of, saved_sound, stage, standing_at,
  touch_through,
}

with test_tabs

test "a click removes a branch and what hangs from it, and each change is a step" {
  set_time_limit(3m)
  tab = open_wide()
  opening_sound = saved_sound(tab)
  for line in three_lines { drag_through(tab, line) }

  all_three = bolt_in(tab)
  expect all_three.branches.size == 3
  click_at(tab, on_first_line)
  just_third = bolt_in(tab)
  expect just_third.segments == opening_bolt().segments + all_three.branches[2].segments
  expect figures(tab)[..3] == ["985 m", "2.9 s", "9.5 s"]

  click_at(tab, middle_of(all_three.branches[2]))
  expect saved_sound(tab) == opening_sound and figures(tab) == opening_figures

  for (is_back, bolt) in [(true, just_third), (true, all_three), (false, just_third)] {
    if is_back { tab.back() } else { tab.forward() }
    expect bolt_in(tab) == bolt and figures(tab)[3] == bolt.segments.size.with_commas()
  }
}

test "a copied link brings its branches to another window, and is broken if it's cut short" {
  set_time_limit(3m)
  tab = open_wide()
  for line in three_lines { drag_through(tab, line) }

  drag_through(tab, [(300, -100)])
  tab.click("Copy link")
  code = tab.copied()?.cut('#').1 else panic("no link was copied")
  friend = open_at_size(1_500, 700, "/#{code}")
  expect bolt_in(friend) == bolt_in(tab) and standing_at(friend) == standing_at(tab)
  expect figures(friend) == figures(tab) and saved_sound(friend) == saved_sound(tab)

  click_at(friend, on_first_line)
  expect bolt_in(friend).branches == [bolt_in(tab).branches[2]]

  friend.visit("/#{code.first_bytes(code.size - 3)}")
  expect friend.has_text(css(".toasts"), "That link has no bolt in it.")
}

test "a tap removes a branch on a phone, even up in the cloud" {
  set_time_limit(120s)
  sketch = opening_with([[(330, 1150), (-1200, 1400), (-1200, 2300)]])
  tab = open_at_size(375, 553, address_of(sketch), has_touch: true)
  touch_through(tab, each([(-1200, 1700)], [(-1200, 2250), (-1160, 2230)]))
  expect figures(tab) == opening_figures and tab.is_visible("Stop")
}

test "a press that moves 5 pixels removes nothing, even if it comes back" {
  set_time_limit(120s)
  sketch = opening_with(three_lines)
  tab = open_wide(address_of(sketch))
  (x, y) = pixel_of(tab, 2500, 600)
  stray = each(4.0, 6.0)
  tab.point_at(stage, x, y)
  tab.pointer_down()
  tab.point_at(stage, x + stray, y)
  expect tab.count(css(".stroke")) == if stray < 5.0 { 0 } else { 1 }
  tab.point_at(stage, x, y)
  tab.pointer_up()
  expect bolt_in(tab).branches.size == if stray < 5.0 { 2 } else { 3 }
}

test "a click beside a branch removes nothing if the trunk is nearer, or if it's called off" {
  set_time_limit(120s)
  sketch = opening_with(three_lines)
  tab = open_wide(address_of(sketch))
  click_at(tab, (670, 560))
  hold_through(tab, [(2500, 600)])
  tab.press("escape")
  tab.pointer_up()
  expect tab.address() == address_of(sketch) and tab.is_visible("Strike")
}

test "a second finger's tap removes nothing while the first draws a branch" {
  set_time_limit(120s)
  sketch = opening_with(three_lines)
  tab = open_wide(address_of(sketch))
  ((x, y), (other_x, other_y)) = (pixel_of(tab, 2500, 600), pixel_of(tab, -1200, 600))
  tab.finger_down(stage, x, y)
  tab.finger_down(stage, other_x, other_y, finger: 2)
  tab.finger_up(finger: 2)
  tab.finger_move(stage, x, y - 100.0)
  tab.finger_up()
  branches = bolt_in(tab).branches
  expect branches.size == 4 and branches[..3] == sketch.branches
}

test "a click on the trunk in the cloud changes nothing, and says how to draw a bolt" {
  set_time_limit(120s)
  tab = open_wide()
  click_at(tab, (150, 2150))
  expect tab.address() == "/" and figures(tab) == opening_figures and tab.is_visible("Strike")
  expect caption(tab) == "That was too short. Hold, and drag from the cloud to the ground."
}

test "a click on the trunk with no ink left changes nothing, and says so" {
  set_time_limit(120s)
  tab = open_wide(long_zigzag)
  drag_through(tab, [(-2000, 600), (-2000, 1100)])
  before = tab.address()
  click_at(tab, (2000, 1000))
  expect tab.address() == before
  expect caption(tab) == "The ink is used up. A bolt and its branches share 15 km."
}

// A pixel is 25 m here, so a trembling hand draws 150 m without ever moving 5 pixels.
test "a click on the trunk draws nothing, however far the picture has zoomed out" {
  set_time_limit(120s)
  sketch = Sketch { ..opening_with([]), listener: -440_000 }
  tab = open_at_size(390, 800, address_of(sketch))
  (height, advice) = each(
    (1_150.0, "That branch would be too short to see. Drag farther from the bolt."),
    (2_150.0, "That was too short. Hold, and drag from the cloud to the ground."),
  )

  y = tab.bounding_box(css(".shore")).y - height * 175.0 / 4_400.0
  tab.point_at(stage, 205.0, y)
  tab.pointer_down()
  for x in [201.0, 209.0] { tab.point_at(stage, x, y) }
  tab.pointer_up()
  expect tab.address() == address_of(sketch) and caption(tab) == advice
}
