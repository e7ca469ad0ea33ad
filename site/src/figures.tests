import test_tabs { css }
import ./visitor { first_delay, last_delay, listener, open_page, opening_bolt, opening_delays }

with test_tabs

test "the figures follow the listener, and the number of segments stays" {
  tab = open_page()
  segments = "Segments {opening_bolt().segments.size.with_commas()}"
  expect tab.texts(css("dl div")) == [
    "Nearest {(first_delay(-700) * 343.0).round()} m",
    "First heard {first_delay(-700).to_fixed(1)} s",
    "Last heard {last_delay(-700).to_fixed(1)} s",
    segments,
  ]

  for _ in 0..10 { tab.press_in(listener, "left") }
  expect tab.texts(css("dl div")) == [
    "Nearest {(first_delay(-1700) * 0.343).to_fixed(2)} km",
    "First heard {first_delay(-1700).to_fixed(1)} s",
    "Last heard {last_delay(-1700).to_fixed(1)} s",
    segments,
  ]
}

test "the same bolt is a rumble from under it" {
  tab = open_page()
  expect tab.texts(css("h2")) == ["Claps and rolls"]
  for _ in 0..14 { tab.press_in(listener, "right") }
  expect tab.texts(css("h2")) == ["A rumble"]
}

test "the share that arrives together is weighed by strength" {
  tab = open_page()
  (segments, delays) = (opening_bolt().segments, opening_delays(-700))
  heard = List.filled_by(delays.size, i => (delays[i], Int(segments[i].strength)))
  windows = delays.map(start => {
    heard.sum(((delay, strength)) => if start <= delay < start + 0.5 { strength } else { 0 })
  })

  percent = 100 * (windows.max() else 0) / segments.sum(segment => Int(segment.strength))
  expect tab.texts(css("hgroup p")) == ["{percent}% of its strength arrives within half a second"]
}
