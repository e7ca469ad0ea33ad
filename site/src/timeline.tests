import test_tabs { BoundingBox, BrowserTab, becomes_true, css, wait }
import ./visitor {
  bolt_color, first_delay, last_delay, listener, open_page, opening_delays, point_to_second,
  timeline,
}

with test_tabs

// The moment that's under a place on the screen, read off the timeline's own labels.
fn second_at(tab: BrowserTab, x: F64) -> F64 {
  zero = tab.bounding_box(css(".tick", text: "flash")).x
  4.0 * (x - zero) / (tab.bounding_box(css(".tick", text: "4 s")).x - zero)
}

fn has_bars_for(tab: BrowserTab, delays: [F64]) -> Bool {
  bars = tab.bounding_boxes(css(".bars rect"))
  counts = bars.map(bar => {
    start = second_at(tab, bar.x).round_to(1)
    delays.count(delay => start <= delay < start + 0.1)
  })

  tallest = bars.map(bar => bar.height).max() else 0.0
  scale = F64(counts.max() else 0) / tallest
  counts.sum() == delays.size
    and every i in 0..bars.size { (bars[i].height * scale).is_near(F64(counts[i]), 1.5) }
}

test "the bars count the segments that arrive in each tenth of a second, from each place" {
  set_time_limit(120s)
  tab = open_page()
  expect has_bars_for(tab, opening_delays(-700))
  for _ in 0..15 { tab.press_in(listener, "right") }
  expect has_bars_for(tab, opening_delays(800))
}

// The moments at which the wave's outline leaves the middle, and last returns to it.
fn wave_extent(tab: BrowserTab) -> (F64, F64) {
  path = (tab.attribute(css(".wave"), "d") else "").cut('Z').0
  loud = path.split('V').list()[1..].filter_map(column => {
    (height, end) = column.cut('H')
    if height.trim() == "32.0" { none } else { end?.trim().to_float() }
  })

  (loud.first() else 0.0, loud.last() else 0.0)
}

test "the wave begins with the nearest segment and outlasts the farthest, from each place" {
  tab = open_page()
  for standing in [-700, -1200] {
    wait(300ms)
    (start, end) = wave_extent(tab)
    expect first_delay(standing) <= start < first_delay(standing) + 0.15
    expect last_delay(standing) < end < last_delay(standing) + 0.77
    for _ in 0..5 { tab.press_in(listener, "left") }
  }
}

test "pointing at a moment lights what's heard then, and leaving puts the bolt back" {
  tab = open_page()
  point_to_second(tab, 4.53)
  wait(100ms)
  expect tab.texts(css(".cursor")) == ["4.5 s"] and tab.is_visible("Strike")
  expect bolt_color(tab, 330, 1150).g > 225 and bolt_color(tab, 420, 1600).a < 180
  tab.hover("Strike")
  wait(100ms)
  expect tab.count(css(".cursor")) == 0 and bolt_color(tab, 420, 1600).a > 180
}

test "the keys step through the thunder from its first sound, and Enter plays on from there" {
  tab = open_page()
  for key in ["right", "right", "right", "left"] { tab.press_in(timeline, key) }
  expect tab.texts(css(".cursor")) == ["{(first_delay(-700) + 0.2).to_fixed(1)} s"]
  tab.press("enter")
  wait(1s)
  expect tab.is_visible("Stop")
  expect second_at(tab, tab.bounding_box(css(".cursor")).x).is_near(first_delay(-700) + 1.15, 0.11)
}

test "a bolt on the right swings the wave further below the middle, where the right ear is drawn" {
  tab = open_page()
  middle = tab.bounding_box(css(".silence")).y
  wave = tab.bounding_box(css(".wave"))
  expect wave.y + wave.height - middle > 1.1 * (middle - wave.y)
}

fn spoken_second(tab: BrowserTab) -> F64 {
  tab.attribute(timeline, "aria-valuenow")?.to_float() else panic("no value is given")
}

test "a screen reader is told how far a thunder has got" {
  set_time_limit(120s)
  tab = open_page()
  tab.press_in(listener, "right")
  tab.press("enter")
  expect becomes_true(5s, () => tab.texts(css(".cursor")) == ["3.4 s"])
  expect spoken_second(tab).is_near(3.4, 0.1)
}

test "however the cursor is moved, the timeline's value is the moment that it shows" {
  set_time_limit(120s)
  tab = open_page()
  tab.set_frame_rate(3)
  match each("strike", "pointer", "key", "play on") {
    "strike" => tab.click("Strike")
    "pointer" => point_to_second(tab, 4.53)
    "key" => tab.press_in(timeline, "right")
    else => tab.press_in(timeline, "enter")
  }

  var moments = 0
  for _ in 0..14 {
    wait(700ms)
    shown = tab.texts(css(".cursor")).first()
    if shown is not none { moments += 1 }
    expect "{spoken_second(tab).to_fixed(1)} s" == (shown else "0.0 s")
  }

  expect moments >= 5
}
