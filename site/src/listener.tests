import test_tabs { BrowserTab, css, wait }
import ./visitor {
  caption, drag_through, has_opening_bolt, hold_through, listener, open_page, open_wide, pixel_of,
  point_to, point_to_second, standing_at,
}

with test_tabs

// A pixel is about five meters.
fn is_about(found: Int, expected: Int) -> Bool { (found - expected).abs() <= 6 }

test "a click on the ground puts the listener there, and leaves the bolt" {
  tab = open_page()
  drag_through(tab, [(1800, -150)])
  wait(1s)
  expect is_about(standing_at(tab), 1800) and has_opening_bolt(tab)

  figure = tab.bounding_box(listener)
  expect (figure.x + figure.width / 2.0).is_near(pixel_of(tab, 1800, 0).0, 2.0)
}

test "the figure can be dragged by its side without jumping, and through the sky without drawing" {
  tab = open_page()
  hold_through(tab, [(-650, 80)])
  expect standing_at(tab) == -700
  point_to(tab, 1350, 1200)
  expect is_about(standing_at(tab), 1300) and tab.count(css(".stroke")) == 0
  expect caption(tab) == "You're {standing_at(tab) - 640} m right of the strike."
}

test "Escape puts a listener who is being dragged back where they were" {
  tab = open_page()
  hold_through(tab, [(-700, 50), (1500, 50)])
  tab.press("escape")
  point_to(tab, 1700, 50)
  tab.pointer_up()
  expect standing_at(tab) == -700
}

test "the arrow keys walk the listener, as far as the edge of the screen" {
  tab = open_page()
  tab.press_in(listener, "right")
  tab.press("shift+left")
  expect standing_at(tab) == -610
  expect tab.attribute(listener, "aria-valuetext") == "1.25 km left of the strike"
  tab.press("end")
  tab.press("right")
  figure = tab.bounding_box(listener)
  expect (figure.x + figure.width / 2.0).is_near(1260.0, 1.0)
}

test "a window that narrows still shows the listener" {
  tab = open_page()
  tab.press_in(listener, "home")
  tab.resize(390, 800)
  wait(200ms)
  figure = tab.bounding_box(listener)
  expect (figure.x + figure.width / 2.0).is_near(20.0, 1.0)
}

test "the ring marked 3 s is 1,029 meters from the listener" {
  tab = open_page()
  labels = tab.bounding_boxes(css(".rings text", text: "3 s"))
  expect (labels[0].x + labels[0].width / 2.0).is_near(pixel_of(tab, -1729, 0).0, 1.5)
  expect (labels[1].x + labels[1].width / 2.0).is_near(pixel_of(tab, 329, 0).0, 1.5)
}

test "after a key, the line to the nearest segment shows its distance" {
  tab = open_page()
  tab.focus(listener)
  expect tab.count(css(".nearest")) == 0
  tab.press("right")
  expect tab.texts(css(".nearest text")) == ["930 m"]
}

fn nearest_line(tab: BrowserTab) -> List<Text?> {
  ends = ["x1", "y1", "x2", "y2"].map(name => tab.attribute(css(".nearest line"), name))
  ends + [tab.texts(css(".nearest")).first()]
}

test "each key shows the line that a drag to the same place shows" {
  set_time_limit(120s)
  tab = open_page()
  for key in ["left", "shift+right", "up", "down", "home", "end"] {
    tab.press_in(listener, key)
    after_key = nearest_line(tab)
    tab.focus("Strike")
    expect tab.count(css(".nearest")) == 0

    hold_through(tab, [(standing_at(tab), 80)])
    expect nearest_line(tab) == after_key
    tab.press("escape")
    tab.pointer_up()
  }
}

test "a key's line stays until the focus leaves or a strike begins, and doesn't come back" {
  set_time_limit(120s)
  tab = open_page()
  tab.set_frame_rate(2)
  tab.press_in(listener, "right")
  wait(10s)
  expect tab.count(css(".nearest")) == 1
  point_to_second(tab, 4.5)
  expect tab.count(css(".nearest")) == 1
  match each("tab", "stopped strike", "whole strike") {
    "tab" => tab.press("tab")
    "stopped strike" => {
      tab.press("enter")
      expect tab.count(css(".nearest")) == 0
      tab.press("escape")
    }
    else => {
      tab.press("enter")
      wait(10s)
    }
  }

  tab.focus(listener)
  expect tab.count(css(".nearest")) == 0
}

// Someone who is held by their side keeps that far from the pointer.
test "a walk stops when the pointer gets to the picture's edge" {
  set_time_limit(120s)
  tab = open_wide()
  (from, end) = each(((1500, -100), 2912), ((-750, 80), 2912), ((-650, 80), 2862))
  drag_through(tab, [from, (2990, from.1)])
  expect is_about(standing_at(tab), end)
}
