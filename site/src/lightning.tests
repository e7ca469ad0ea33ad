import test_tabs { BrowserTab, TestColor, css, wait }
import ./visitor { bolt_color, first_delay, open_page, pixel_of, pixels_per_meter }

with test_tabs

// At ten frames a second, this returns 0.07 seconds after the flash.
fn open_at_flash() -> BrowserTab {
  tab = open_page()
  tab.click("Strike")
  wait(700ms)
  tab
}

fn look_of(color: TestColor) -> Str {
  if color.a < 180 {
    "gray"
  } else if min(color.r, min(color.g, color.b)) > 225 {
    "white"
  } else {
    "colored"
  }
}

// From the listener, these corners of the opening bolt are 4.50 and 5.69 seconds away.
fn corners(tab: BrowserTab) -> (Str, Str) {
  (look_of(bolt_color(tab, 330, 1150)), look_of(bolt_color(tab, 420, 1600)))
}

test "the whole bolt flashes, and then each part glows as its sound arrives, and not before" {
  set_time_limit(120s)
  tab = open_at_flash()
  expect corners(tab) == ("white", "white")
  wait(4300ms)
  expect corners(tab) == ("gray", "gray")
  wait(200ms)
  expect corners(tab) == ("white", "gray")
  wait(1s)
  expect corners(tab) == ("colored", "gray")
  wait(200ms)
  expect corners(tab) == ("colored", "white")
}

test "at rest, what's heard early is warm, and what's heard late is blue" {
  tab = open_page()
  (foot, top) = (bolt_color(tab, 720, 600), bolt_color(tab, 150, 2145))
  expect foot.r > foot.b and top.b > top.r + 80
}

test "the listener counts each whole second until the first sound" {
  expect 2.8 < first_delay(-700) < 2.9
  tab = open_at_flash()
  var counts = List<Text>()
  wait(300ms)
  for _ in 0..4 {
    counts.push(tab.texts(css(".count")).join(""))
    wait(1s)
  }

  expect counts == ["", "1", "2", ""]
}

test "a line leads to the nearest segment, and gives its distance" {
  tab = open_at_flash()
  expect tab.texts(css(".nearest text")) == ["{(first_delay(-700) * 343.0).round()} m"]

  mark = tab.bounding_box(css(".nearest circle"))
  (ear_x, ear_y) = pixel_of(tab, -700, 0)
  pixels = (mark.x + mark.width / 2.0 - ear_x).hypot(mark.y + mark.height / 2.0 - ear_y)
  expect (pixels / pixels_per_meter(tab) / 343.0).is_near(first_delay(-700), 0.02)
}

test "the circle of what's being heard grows at the speed of sound" {
  tab = open_at_flash()
  wait(5s)
  radius = tab.attribute(css(".front"), "r")?.to_float() else panic("the circle has no radius")
  expect (radius / pixels_per_meter(tab) / 343.0).is_near(5.07, 0.02)
}
