import test_tabs { css, wait }
import ./visitor {
  bolt_in, caption, drag_through, figures, has_bolt_at, has_opening_bolt, hold_through,
  open_at_size, open_page, pixel_of, stage,
}
import ./world { Point }

with test_tabs

const zigzag = [(-2000, 2100), (-1500, 1400), (-2200, 700), (-1800, -50)]

test "a stroke becomes a bolt that follows it, in place of the one before" {
  tab = open_page()
  expect has_opening_bolt(tab) and not has_bolt_at(tab, -1500, 1400)
  hold_through(tab, zigzag)
  expect caption(tab).ends_with("for a rumble. Let go to strike.")
    and tab.count(css(".stroke")) == 1
  tab.pointer_up()
  wait(1s)
  expect has_bolt_at(tab, -1500, 1400) and has_bolt_at(tab, -2200, 700)
  expect not has_opening_bolt(tab) and tab.count(css(".stroke")) == 0
}

test "a click in the sky keeps the bolt, and says how to draw" {
  tab = open_page()
  drag_through(tab, [(-2000, 1500), (-2000, 1440)])
  wait(1s)
  expect caption(tab) == "That was too short. Hold, and drag from the cloud to the ground."
  expect has_opening_bolt(tab)
  wait(4s)
  expect caption(tab) == "Turn your sound on, and draw a line from the cloud to the ground."
}

test "Escape calls off a stroke" {
  tab = open_page()
  hold_through(tab, zigzag)
  tab.press("escape")
  tab.pointer_up()
  wait(1s)
  expect has_opening_bolt(tab) and tab.count(css(".stroke")) == 0
}

test "a touch that's interrupted keeps the bolt" {
  tab = open_page()
  tab.finger_down(stage, 200.0, 100.0)
  tab.finger_move(stage, 220.0, 400.0)
  tab.cancel_touch()
  wait(1s)
  expect has_opening_bolt(tab) and tab.count(css(".stroke")) == 0
}

test "a second finger neither bends nor ends the first one's stroke" {
  tab = open_page()
  (x, y) = pixel_of(tab, -2000, 1500)
  tab.finger_down(stage, x, y)
  tab.finger_down(stage, 1100.0, 100.0, finger: 2)
  tab.finger_move(stage, 1100.0, 300.0, finger: 2)
  tab.finger_up(finger: 2)
  expect tab.attribute(css(".stroke"), "points") == "{x.round()},{y.round()}"
  tab.finger_move(stage, x, y + 150.0)
  tab.finger_up()
  wait(1s)
  expect has_bolt_at(tab, -2000, 1500)
}

test "a scribble says when it has run out of ink" {
  tab = open_page()
  hold_through(tab, [(-2000, 2000), (2000, 1700), (-2000, 1400), (2000, 1100), (-2000, 800)])
  expect caption(tab) == "That's as long as a bolt can be. Let go to strike."
}

// The stage's height isn't a whole number of pixels, which puts a place out by a meter or two.
fn is_at(point: Point, x: Int, y: Int) -> Bool {
  point.y == y * 100 and (point.x - x * 100).abs() <= 300
}

test "a line that begins or ends high in the cloud is cut where it crosses 2.4 km" {
  set_time_limit(120s)
  tab = open_at_size(390, 800)
  hold_through(
    tab,
    each([(-1200, 3000), (400, 2200), (400, 0)], [(400, 400), (400, 2200), (-1200, 3000)]),
  )

  expect tab.attribute(css(".completion"), "points")?.starts_with("195,80 245,105 ") == true
  expect tab.bounding_box(css(".stroke")).width < 60.0
  tab.pointer_up()
  bolt = bolt_in(tab)
  expect is_at(bolt.root(), 0, 2400) and is_at(bolt.foot(), 400, 0)
}

test "a line that's wholly above 2.4 km is too short, and changes nothing" {
  set_time_limit(120s)
  tab = open_at_size(390, 800)
  tab.click("Crack")
  before = (tab.address(), figures(tab))
  drag_through(tab, [(-1000, 2900), (1000, 2500)])
  expect caption(tab).starts_with("That was too short.")
  expect (tab.address(), figures(tab)) == before
  tab.back()
  expect tab.address() == "/"
}
