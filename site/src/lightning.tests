import test_tabs { BrowserTab, TestColor, css, wait }
import ./samples { stroke_of }
import ./sketch { Sketch }
import ./visitor {
  address_of, bolt_color, first_delay, listener, open_page, opening_bolt, opening_delays,
  opening_with, pixel_of, pixels_per_meter, timeline,
}
import ./world

with test_tabs

// At ten frames a second, this returns 0.07 seconds after the flash.
fn open_at_flash() -> BrowserTab {
  tab = open_page()
  tab.click("Strike")
  wait(700ms)
  tab
}

fn look_of(color: TestColor) -> Str {
  if color.a < 180 {
    "gray"
  } else if min(color.r, min(color.g, color.b)) > 225 {
    "white"
  } else {
    "colored"
  }
}

// From the listener, these corners of the opening bolt are 4.50 and 5.69 seconds away.
fn corners(tab: BrowserTab) -> (Str, Str) {
  (look_of(bolt_color(tab, 330, 1150)), look_of(bolt_color(tab, 420, 1600)))
}

test "the whole bolt flashes, and then each part glows as its sound arrives, and not before" {
  set_time_limit(120s)
  tab = open_at_flash()
  expect corners(tab) == ("white", "white")
  wait(4300ms)
  expect corners(tab) == ("gray", "gray")
  wait(200ms)
  expect corners(tab) == ("white", "gray")
  wait(1s)
  expect corners(tab) == ("colored", "gray")
  wait(200ms)
  expect corners(tab) == ("colored", "white")
}

test "at rest, what's heard early is warm, and what's heard late is blue" {
  tab = open_page()
  (foot, top) = (bolt_color(tab, 720, 600), bolt_color(tab, 150, 2145))
  expect foot.r > foot.b and top.b > top.r + 80
}

test "the listener counts each whole second until the first sound" {
  set_time_limit(120s)
  expect 2.8 < first_delay(-700) < 2.9
  tab = open_at_flash()
  var counts = List<Text>()
  wait(300ms)
  for _ in 0..4 {
    counts.push(tab.texts(css(".count")).join(""))
    wait(1s)
  }

  expect counts == ["", "1", "2", ""]
}

test "a line leads to the nearest segment, and gives its distance" {
  tab = open_at_flash()
  expect tab.texts(css(".nearest text")) == ["{(first_delay(-700) * 343.0).round()} m"]

  mark = tab.bounding_box(css(".nearest circle"))
  (ear_x, ear_y) = pixel_of(tab, -700, 0)
  pixels = (mark.x + mark.width / 2.0 - ear_x).hypot(mark.y + mark.height / 2.0 - ear_y)
  expect (pixels / pixels_per_meter(tab) / 343.0).is_near(first_delay(-700), 0.02)
}

test "the circle of what's being heard grows at the speed of sound" {
  tab = open_at_flash()
  wait(5s)
  radius = tab.attribute(css(".front"), "r")?.to_float() else panic("the circle has no radius")
  expect (radius / pixels_per_meter(tab) / 343.0).is_near(5.07, 0.02)
}

// The pixel under the middle of each of these segments.
fn colors_of(tab: BrowserTab, segments: [Segment]) -> List<TestColor> {
  ((left, ground), scale) = (pixel_of(tab, 0, 0), pixels_per_meter(tab))
  segments.map(segment => {
    middle = (segment.from.in_meters() + segment.to.in_meters()) / 2.0
    tab.color_at(css("#bolt"), left + middle.x * scale, ground - middle.y * scale)
  })
}

// The claims say that each segment is traced, but not that the pen leaves a mark there.
test "every segment shows, down to the faintest twig" {
  set_time_limit(120s)
  sketch = opening_with(samples.three_lines)
  segments = sketch.bolt().segments
  expect Weight.all.all(weight => segments.any(segment => weight_of(segment.strength) == weight))
  expect colors_of(open_page(address_of(sketch)), segments).count(color => color.a < 20) == 0
}

test "a phone shows the forks that reach out past the line" {
  tab = open_page()
  tab.resize(390, 800)
  wait(100ms)
  sketch = Sketch { stroke: stroke_of([(1400, 2100), (1400, 0)]), seed: 1, listener: -70_000 }
  tab.visit(address_of(sketch))
  wait(200ms)

  // The listener is 700 m left of the middle, on the ground, which tells where the camera is.
  figure = tab.bounding_box(listener)
  scale = (195.0 - figure.x - figure.width / 2.0) / 700.0
  ground = tab.bounding_box(css(".shore")).y
  outermost = sketch.storm().bolt.segments.max_by(segment => segment.to.x) else panic("no segments")
  tip = outermost.middle().in_meters()
  expect tip.x > 1_700.0 and 195.0 + tip.x * scale < 390.0
  expect tab.color_at(css("#bolt"), 195.0 + tip.x * scale, ground - tip.y * scale).a >= 20
}

// Only a glow is this pale. The weakest of red, green and blue is 122 in a segment that has been
// heard, 127 in one that's gray, and 143 in a ripple.
fn is_glowing(color: TestColor) -> Bool {
  color.a > 150 and min(color.r, min(color.g, color.b)) > 150
}

test "every segment glows when it's heard" {
  set_time_limit(3m)
  tab = open_page()
  (segments, delays) = (opening_bolt().segments, opening_delays(-700))
  var unseen = List.filled_by(segments.size, i => i), now = first_delay(-700)
  while not unseen.is_empty() {
    tab.press_in(timeline, "right")
    now += 0.1
    fresh = unseen.filter(i => delays[i] < now - 0.001)
    unseen.retain(i => not fresh.has(i))
    expect colors_of(tab, fresh.map(i => segments[i])).filter(color => not is_glowing(color)) == []
  }
}

expect weight_of(80).width.is_near(0.8 * weight_of(100).width, 0.001)

// It's twice as far from the cloud to this branch's tip as to the trunk's foot.
test "the leader lights a branch from where it hangs, all the way to its tip" {
  set_time_limit(120s)
  sketch = opening_with([[(720, 600), (1500, 900), (2700, 900), (2700, 2200)]])
  tab = open_page(address_of(sketch))
  tab.set_frame_rate(50)
  tab.click("Strike")
  lit = List.filled_by(4, _ => {
    wait(120ms)
    [(1500, 900), (2700, 900), (2700, 1900)].count(((x, y)) => {
      near = sketch.branches[0].segments.min_by(segment => {
        segment.to.distance_to(world.Point { x: x * 100, y: y * 100 })
      })

      colors_of(tab, [near else panic("a branch has segments")])[0].a > 40
    })
  })

  // Those places are 52%, 75% and 94% of the way, and the leader goes 24% in each wait.
  expect lit == [0, 0, 1, 3]
}
