import ./samples { upright_storm }
import ./segment { Segment, Strength }
import ./world { Point }

// A segment 10 m long, whose middle is 3 km to the right of the listener and 2,250 m up, and so
// 3,750 m away. It arrives after all of the upright bolt has, so it has no crowd.
fn lone_tone(half_across: Int, half_up: Int, strength: Strength, side: Int = 1) -> Tone {
  segment = Segment {
    from: Point { x: side * (300_000 - half_across), y: 225_000 - half_up },
    to: Point { x: side * (300_000 + half_across), y: 225_000 + half_up },
    strength,
    depth: 0,
  }

  tone_of(Arrival { segment, distance: 375_000, delay: 174_927 }, upright_storm(listener: 0))
}

// Retuning the sound changes these. They're worked by hand: at this distance the nearness is 43,
// the ears get 56% and 144%, and with no crowd `in_step` is 26.
test "a segment's tone follows its strength, its slant and its side" {
  // Side on, the gain is 100 * 43 * 125 * 26 / 40,000, which is 349.
  expect lone_tone(-300, 400, 100) == Tone { dullness: 7, left: 195, right: 502 }
  expect lone_tone(-300, 400, 100, side: -1) == Tone { dullness: 7, left: 502, right: 195 }

  // A fork has a power of 28 in place of 100, so it's 97.
  expect lone_tone(-300, 400, 10) == Tone { dullness: 3, left: 54, right: 139 }

  // End on, its facing is 35 in place of 125, so it's 27.
  expect lone_tone(400, 300, 10) == Tone { dullness: 6, left: 15, right: 38 }
}

test "slant is measured from where the listener stands" {
  (from, to) = (Point { x: 40_000, y: 400 }, Point { x: 40_000, y: 0 })
  arrival = Arrival {
    segment: Segment { from, to, strength: 100, depth: 0 },
    distance: 0,
    delay: 0,
  }

  expect slant_of(arrival, upright_storm(listener: 400)) == 100
  expect slant_of(arrival, upright_storm(listener: 403)) == 50
  expect slant_of(arrival, upright_storm(listener: -400)) == 0
}
