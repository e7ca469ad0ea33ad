import ./bolt { Bolt }
import ./samples { Position, scribble, upright_storm }
import ./world { Across }

test "what arrives together agrees with a plain search" (
  start: Position,
  end: Position,
  at: Across,
) {
  storm = Storm(Bolt.grow(scribble(start, [end]), 5), at)
  windows = storm.arrivals.map(opener => {
    storm.arriving(opener.delay, opener.delay + 8_000).sum(heard => Int(heard.segment.strength))
  })

  total = storm.bolt.segments.sum(segment => Int(segment.strength))
  expect percent_together(storm) == 100 * (windows.max() else 0) / total
}

// From 4.5 km, the top is still 1.4 seconds further off than the foot, which is too long for a
// crack.
test "an upright bolt is close from beneath, rumbles from beside, and claps from further off" {
  storms = [0, 250, 1_500, 4_500].map(at => upright_storm(at))
  heard = storms.map(storm => "{character(storm.is_close(), percent_together(storm))}")
  expect heard == ["A close strike", "A rumble", "Claps and rolls", "Claps and rolls"]
}

expect character(false, 49) == "Claps and rolls" and character(false, 50) == "A crack"
expect character(false, 19) == "A rumble" and character(false, 20) == "Claps and rolls"
expect character(true, each(0..=100)) == "A close strike"
