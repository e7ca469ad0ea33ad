import ./bolt { Bolt }
import ./camera { least_extent }
import ./hearing { checksum_of, thunder_of }
import ./storm { Storm }
import ./summary { character, percent_together }
import ./visitor { opening_bolt }
import ./wav

fn storm_of(shape: Shape, seed: u32) -> Storm {
  Storm(Bolt.grow(shape.stroke(seed), seed), listener)
}

test "a crack is a crack, and a rumble is a rumble" (seed: u32) {
  (crack, rumble) = (storm_of(:crack, seed), storm_of(:rumble, seed))
  expect character(crack.is_close(), percent_together(crack)) == "A crack"
  expect character(rumble.is_close(), percent_together(rumble)) == "A rumble"
}

test "three claps come at three, five and seven seconds, with lulls between" (seed: u32) {
  storm = storm_of(:claps, seed)
  [first, lull, second, next_lull, third] = [3, 4, 5, 6, 7].map(at => {
    storm.arriving(at * 16_000 - 3_000, at * 16_000 + 3_000)
      .sum(heard => Int(heard.segment.strength))
  }) else panic("there are five moments")

  expect min(first, min(second, third)) > max(lull, next_lull)
}

test "every shape fits the narrowest screen" (shape: Shape, seed: u32) {
  expect shape.stroke(seed).points.all(point => meters(point.x).abs() <= least_extent)
}

fn checksum_of_file(storm: Storm) -> Text { checksum_of(wav.encode(thunder_of(storm))) }

// Retuning the sound changes these.
test "the opening storm and the ready-made bolts sound as they always have" {
  set_time_limit(120s)
  expect checksum_of_file(Storm(opening_bolt(), -70_000)) == "6a8ceecbf07ad0b4"
  expect Shape.all.map(shape => checksum_of_file(storm_of(shape, 1)))
    == ["9071d12532384e8f", "7f7b8ef30d641a87", "a4fd483ab9abc2c7", "df575d44866e5b2e"]
}
