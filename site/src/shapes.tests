import ./bolt { Bolt }
import ./camera { least_reach }
import ./storm { Storm }
import ./summary { character, percent_together, segments_by_slot }

fn storm_of(shape: Shape, seed: u32) -> Storm {
  Storm(Bolt.grow(shape.stroke(seed), seed), listener)
}

test "a crack is a crack, and a rumble is a rumble" (seed: u32) {
  (crack, rumble) = (storm_of(:crack, seed), storm_of(:rumble, seed))
  expect character(crack.is_close(), percent_together(crack)) == "A crack"
  expect character(rumble.is_close(), percent_together(rumble)) == "A rumble"
}

test "three claps come at three, five and seven seconds, with lulls between" (seed: u32) {
  storm = storm_of(:claps, seed)
  [first, lull, second, next_lull, third] = [3, 4, 5, 6, 7].map(at => {
    storm.arriving(at * 16_000 - 3_000, at * 16_000 + 3_000)
      .sum(heard => Int(heard.segment.strength))
  }) else panic("there are five moments")

  expect min(first, min(second, third)) > max(lull, next_lull)
}

test "every shape fits the narrowest screen" (shape: Shape, seed: u32) {
  expect shape.stroke(seed).points.all(point => meters(point.x).abs() <= least_reach)
}
