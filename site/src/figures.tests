import test_tabs { css }
import ./visitor {
  figures, first_delay, last_delay, listener, open_page, opening_bolt, opening_delays,
}

with test_tabs

test "the figures follow the listener, and the number of segments stays" {
  tab = open_page()
  segments = "Segments {opening_bolt().segments.size.with_commas()}"
  expect tab.texts(css("dl div")) == [
    "Nearest {(first_delay(-700) * 343.0).round()} m",
    "First heard {first_delay(-700).to_fixed(1)} s",
    "Last heard {last_delay(-700).to_fixed(1)} s",
    segments,
  ]

  for _ in 0..10 { tab.press_in(listener, "left") }
  expect tab.texts(css("dl div")) == [
    "Nearest {(first_delay(-1700) * 0.343).to_fixed(2)} km",
    "First heard {first_delay(-1700).to_fixed(1)} s",
    "Last heard {last_delay(-1700).to_fixed(1)} s",
    segments,
  ]
}

test "the same bolt is a rumble from under a fork, a close strike by its trunk, and a far crack" {
  set_time_limit(120s)
  tab = open_page()
  expect tab.texts(css("h2")) == ["Claps and rolls"]

  // At 400 the trunk is 242 m away, and at 500 it's 142 m away.
  for _ in 0..11 { tab.press_in(listener, "right") }
  expect tab.texts(css("h2")) == ["A rumble"] and figures(tab)[0] == "101 m"
  tab.press_in(listener, "right")
  expect tab.texts(css("h2")) == ["A close strike"]
  tab.press_in(listener, "right")
  expect tab.texts(css("h2, dd")) == ["A close strike", "42 m", "0.1 s", "6.4 s", "2,065"]
  expect tab.texts(css("hgroup p")) == ["12% of its strength arrives within half a second"]

  for _ in 0..25 { tab.press_in(listener, "left") }
  expect tab.texts(css("h2, dd")) == ["A crack", "1.95 km", "5.7 s", "8.7 s", "2,065"]
}

test "links that were sent from a bolt's foot, or from far off, keep their figures" {
  (code, expected, is_close) = each(
    ("AQAAAAEAAAAAAAAINAAAAAAAAg", "3 m | 0.0 s | 6.1 s | 1,778", true),
    ("AQAAAAHx8AAAAAAINAAAAAAAAg", "3.23 km | 9.4 s | 12.2 s | 1,778", false),
    ("AQAAAAP9dgAABUYINP12AAAAAg", "2 m | 0.0 s | 8.4 s | 2,382", true),
  )

  tab = open_page("/#{code}")
  expect figures(tab).join(" | ") == expected
  expect (tab.texts(css("h2")) == ["A close strike"]) == is_close
}

test "the share that arrives together is weighed by strength" {
  tab = open_page()
  (segments, delays) = (opening_bolt().segments, opening_delays(-700))
  heard = List.filled_by(delays.size, i => (delays[i], Int(segments[i].strength)))
  windows = delays.map(start => {
    heard.sum(((delay, strength)) => if start <= delay < start + 0.5 { strength } else { 0 })
  })

  percent = 100 * (windows.max() else 0) / segments.sum(segment => Int(segment.strength))
  expect tab.texts(css("hgroup p")) == ["{percent}% of its strength arrives within half a second"]
}
