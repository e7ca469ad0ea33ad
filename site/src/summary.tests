import ./bolt { Bolt }
import ./samples { Reach, scribble, upright_storm }
import ./world { Across }

test "what arrives together agrees with a plain search" (start: Reach, end: Reach, at: Across) {
  storm = Storm(Bolt.grow(scribble(start, [end]), 5), at)
  windows = storm.arrivals.map(opener => {
    storm.arriving(opener.delay, opener.delay + 8_000).sum(heard => Int(heard.segment.strength))
  })

  total = storm.bolt.segments.sum(segment => Int(segment.strength))
  expect percent_together(storm) == 100 * (windows.max() else 0) / total
}

// From 4.5 km, the top is still 1.4 seconds further off than the foot, which is too long for a
// crack.
test "an upright bolt rumbles from beneath, and claps from further off" {
  heard = [0, 1_500, 4_500].map(at => "{character(percent_together(upright_storm(at)))}")
  expect heard == ["A rumble", "Claps and rolls", "Claps and rolls"]
}

expect character(49) == "Claps and rolls" and character(50) == "A crack"
expect character(19) == "A rumble" and character(20) == "Claps and rolls"
