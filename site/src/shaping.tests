import random
import ./hearing { levels, top }
import ./samples { upright_storm }

// The first second is only loud in its last tenth, just before a crash that has to be damped.
test "a close strike is swelled again if damping takes its bang away" {
  var rng = random.new(1)
  sums = List.filled_by(32_000, at => {
    size = match at / 1_600 {
      9 => 40_000_000
      10 => 4_000_000_000
      else => 1_000_000
    }

    rng.between(-size, size)
  })

  storm = upright_storm(listener: 170)
  expect storm.is_close() and bang.swell_for(storm, sums[..16_000], sums[..16_000]).percent == 0
  shaping = shaping_for(storm, sums, sums)
  expect shaping.swell.percent > 0 and top(levels(track_of(sums, shaping))[..10]) >= 16_000.0
}
