// Where a drag on the page ends its line. A pixel is 4.7 m here.
import test_tabs { BrowserTab, css }
import ./samples { in_moves, steps }
import ./visitor {
  bolt_in, caption, drag_through, figures, goes_through, open_wide, opening_figures,
  sketch_in_address, touch_through,
}
import ./world { Point }

with test_tabs

fn is_on_ground_at(point: Point, x: Int) -> Bool {
  point.y == 0 and (point.x - x * 100).abs() <= 10 * 100
}

test "a line ends at the ground, though the hand goes on, by mouse or by touch" {
  set_time_limit(480s)
  tab = open_wide(has_touch: true)
  (height, stride, is_touch) =
    each((10, 9_000, false), (30, 9_000, false), (50, 9_000, true), (30, 28, false), (30, 28, true))
  hand = in_moves([(-1500, 1900), (-1500, height), (-1500, -200), (-2500, 1200)], stride)
  if is_touch { touch_through(tab, hand) } else { drag_through(tab, hand) }

  expect is_on_ground_at(bolt_in(tab).foot(), -1500)
  expect bolt_in(tab).trunk().all(segment => segment.to.x >= -1_800 * 100)
}

test "a line ends at the ground, though the hand comes back up just beside it" {
  set_time_limit(120s)
  tab = open_wide()
  drag_through(tab, [(0, 2100), (0, 30), (0, -100), (10, -200), (10, 30), (800, 1500)])
  expect is_on_ground_at(bolt_in(tab).foot(), 0)
}

test "a stroke strikes where it crosses the ground, and not on the figure, at any speed" {
  set_time_limit(480s)
  tab = open_wide()
  drag_through(tab, steps((-2800, 900), (-700, -150), each(1, 5, 250)))
  expect is_on_ground_at(bolt_in(tab).foot(), -1000) and tab.texts(css("h2")) != ["A close strike"]
}

test "a stroke that turns strikes where its last move crosses the ground" {
  set_time_limit(120s)
  tab = open_wide()
  drag_through(tab, [(-1500, 2100), (-1500, 300), (-600, -300)])
  expect is_on_ground_at(bolt_in(tab).foot(), -1050)
}

// The picture's edge is at 2,912 m, and the window's just past 3,000.
test "a stroke strikes where it crosses the ground, though the hand goes on off the picture" {
  set_time_limit(120s)
  tab = open_wide()
  drag_through(tab, [(-2000, 2100), (-2000, 600), (-3000, -150)])
  expect is_on_ground_at(bolt_in(tab).foot(), -2800)
}

test "a quick branch ends where it crosses the ground" {
  set_time_limit(120s)
  tab = open_wide()
  (hand, landing) = each(
    (steps((720, 600), (2320, -120), 4), 2053),
    ([(330, 1150), (-1200, 300), (-2100, -300)], -1650),
  )

  drag_through(tab, hand)
  [branch] = bolt_in(tab).branches else panic("there should be one branch")
  expect is_on_ground_at(branch.line.tip(), landing)
}

test "a line that's begun just above the ground doesn't land at its start" {
  set_time_limit(120s)
  tab = open_wide()
  drag_through(tab, [(-1500, 20), (-1500, -10), (-1500, 300), (-1500, 2100)])
  expect is_on_ground_at(bolt_in(tab).foot(), -1500)
}

test "a link that was sent with a missed landing opens as it did" {
  set_time_limit(120s)
  tab = open_wide("/#AWsKVNn9RAAA-iQHbPokAB72PASwAAM")
  expect figures(tab) == ["787 m", "2.3 s", "6.6 s", "3,617"]
}

test "a line of 175 m makes a bolt, and one of 140 m doesn't, in any number of moves" {
  set_time_limit(120s)
  tab = open_wide()
  moves = each(1, 5, 37)
  drag_through(tab, steps((-1500, 1500), (-1500, 1360), moves))
  expect caption(tab).starts_with("That was too short.") and tab.address() == "/"
  drag_through(tab, steps((-1500, 1500), (-1500, 1325), moves))
  expect is_on_ground_at(bolt_in(tab).foot(), -1500)
}

test "a line turns at the picture's edge, though the hand goes past it" {
  set_time_limit(120s)
  tab = open_wide()
  drag_through(tab, [(2000, 2100), (2990, 1200), (2000, 0)])
  expect goes_through(sketch_in_address(tab).stroke, [(2000, 2100), (2912, 1200), (2000, 0)])
}

test "a line that's begun just above the ground, and stays down for 40 m, is too short" {
  set_time_limit(120s)
  tab = open_wide()
  drag_through(tab, [(-1500, 20), (-1500, -100), (-1200, -100), (-1200, 2000)])
  expect tab.address() == "/" and figures(tab) == opening_figures
  expect caption(tab) == "That was too short. Hold, and drag from the cloud to the ground."
}

test "one move from the lake to above 2.4 km takes a line that hasn't landed up to there" {
  set_time_limit(120s)
  tab = open_wide()
  drag_through(tab, [(-1500, 20), (-1500, -10), (-1500, 2520)])
  expect goes_through(sketch_in_address(tab).stroke, [(-1500, 20), (-1500, 2400)])
}
