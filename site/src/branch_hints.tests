// What the marks and the caption say about adding and removing branches.
import test_tabs { BrowserTab, css, wait }
import ./samples { long_zigzag, on_first_line, steps, three_lines }
import ./visitor {
  address_of, bolt_in, caption, drag_through, hold_through, listener, open_at_size, open_wide,
  opening_with, pixel_of, point_to, touch_through,
}

with test_tabs

// How many places are marked for a branch to begin, and how many branches for removal.
fn hints(tab: BrowserTab) -> (Int, Int) {
  (tab.count(css(".bud")), tab.count(css(".removal polyline")))
}

test "a mouse shows where a branch would begin, and which ones a click would remove" {
  set_time_limit(120s)
  into_cloud: List<(Int, Int)> = [(2500, 600), (2500, 2300)]
  tab = open_wide(address_of(opening_with(three_lines + [into_cloud])))
  for (place, shown) in [
    ((420, 1600), (1, 0)),
    ((-126, 798), (1, 0)),
    (on_first_line, (1, 2)),
    ((-1200, 600), (1, 1)),
    ((2500, 2300), (0, 1)),
    ((150, 2150), (0, 0)),
    ((640, -20), (0, 0)),
    ((-2000, 1500), (0, 0)),
  ] {
    point_to(tab, place.0, place.1)
    expect (place, hints(tab)) == (place, shown)
  }

  // The marks are on the branch, which ends here, and not under the mouse.
  point_to(tab, -1270, 600)
  (bud, going) = (tab.bounding_box(css(".bud")), tab.bounding_box(css(".removal polyline")))
  ((tip, _), (joint, _)) = (pixel_of(tab, -1200, 600), pixel_of(tab, -400, 400))
  expect (bud.x + bud.width / 2.0).is_near(tip, 4.0)
  expect going.x.is_near(tip, 8.0) and (going.x + going.width).is_near(joint, 8.0)

  tab.hover("Strike")
  expect hints(tab) == (0, 0)
}

test "the marks stay for a click, and go with a drag or with their branch" {
  set_time_limit(120s)
  tab = open_wide(address_of(opening_with(three_lines)))
  hold_through(tab, [(2500, 600)])
  expect hints(tab) == (1, 1)
  tab.pointer_up()
  expect hints(tab) == (0, 0)

  tab.back()
  expect hints(tab) == (1, 1)
  tab.forward()
  expect hints(tab) == (0, 0)

  hold_through(tab, [on_first_line, (-1200, 600)])
  expect hints(tab) == (0, 0)
}

test "a new branch strikes with no mark over it, until the mouse moves on or the thunder ends" {
  set_time_limit(120s)
  tab = open_wide()
  drag_through(tab, [(720, 600), (2500, 600)])
  point_to(tab, 2490, 600)
  expect hints(tab) == (0, 0)
  if each(true, false) { point_to(tab, 2450, 600) } else { tab.press("escape") }
  expect hints(tab) == (1, 1)
}

test "a finger leaves no marks, and with no ink there's no place to begin" {
  set_time_limit(120s)
  tab = open_wide(long_zigzag, has_touch: true)
  touch_through(tab, steps((-2000, 600), (-2000, 1100), 10))
  expect bolt_in(tab).branches.size == 1 and hints(tab) == (0, 0)
  point_to(tab, -2000, 900)
  expect hints(tab) == (0, 1)
}

// The caption, which has to keep clear of the figure on the narrowest screen.
fn advice(tab: BrowserTab) -> Text {
  expect not tab.bounding_box(css(".caption")).overlaps(tab.bounding_box(listener))
  caption(tab)
}

test "the caption says how to add a branch after a strike, and how to remove one that's there" {
  set_time_limit(120s)
  tab = open_at_size(320, 568, has_touch: true)
  tab.click("Strike")
  wait(1s)
  tab.click("Stop")
  expect advice(tab).ends_with("or drag from it to add a branch.")

  touch_through(tab, [(720, 600), (1500, 900)])
  tab.click("Stop")
  expect advice(tab) == "Drag from the bolt to add a branch. Click or tap one to remove it."

  tab.reload()
  wait(200ms)
  expect advice(tab) == "Turn your sound on, and press Strike. Click or tap a branch to remove it."
}

test "the caption doesn't offer a branch when there's no ink for one" {
  set_time_limit(120s)
  tab = open_wide(long_zigzag)
  drag_through(tab, [(-2000, 600), (-2000, 1100)])
  tab.click("Stop")
  expect caption(tab) == "The ink is used up. Click or tap a branch to remove it."

  drag_through(tab, [(-2500, 2100), (2450, 2100), (-2500, 2100), (2450, 2100), (2450, 2000)])
  wait(1s)
  tab.click("Stop")
  expect caption(tab) == "Now hear the same bolt from somewhere else, or draw another."
}
