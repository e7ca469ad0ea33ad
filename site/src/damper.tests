// Thunders that would be flattened if nothing turned them down.
import test_tabs
import ./bolt { Bolt }
import ./hearing { first_sound, loudness, tenths, thunder_in, thunder_of, top }
import ./link { sketch_in }
import ./samples { stroke_of }
import ./storm { Storm }
import ./thunder { Thunder }
import ./visitor { drag_through, figures, open_wide, saved_sound, storm_in_address }
import ./world { Vector }

// Of the 1,600 samples in a tenth, the most that are above 90% of their ear's peak.
fn flatness(thunder: Thunder) -> Int {
  var most = 0
  for track in [thunder.left, thunder.right] {
    sizes = track.map(sample => Int(sample).abs())
    peak = F64(sizes.max() else 0)
    for tenth in sizes.chunks(1_600) {
      most = max(most, tenth.count(size => F64(size) / peak > 0.9))
    }
  }

  most
}

const nine_passes = "AQAAAAH9RAAA-uwINPrsAUr78AJY_UQCsv6YAlj_nAFK_pgCWP1EArL78AJY-uwBSvvwAlj9RAKy_p"
  + "gCWP-cAUr-mAJY_UQCsvvwAlj67AFK-_ACWP1EArL-mAJY_5wBSv6YAlj9RAKy-_ACWPrsAUr78AJY_UQCsv6YAlj_nAFK"
  + "_pgCWP1EArL78AJY-uwBSvvwAlj9RAKy_pgCWP-cAUoAJg"

fn along_ring() -> Storm {
  sketch_in(nine_passes)?.storm() else panic("the link is broken")
}

// Forty passes, 300 m over the listener's head.
fn overhead_line() -> List<(Int, Int)> {
  [(-850, 2100)] + List.filled_by(41, i => (-850 + 300 * (i % 2), 300))
}

fn overhead(seed: u32) -> Storm { Storm(Bolt.grow(stroke_of(overhead_line()), seed), -70_000) }

test "a dense scribble isn't flattened, and is still loud and on time" {
  set_time_limit(120s)
  storm = if each(none, some(1), some(2)) is some(seed) {
    overhead(u32(seed))
  } else {
    along_ring()
  }

  thunder = thunder_of(storm)
  expect flatness(thunder) <= 800
  expect loudness(thunder) >= 20_000
  expect first_sound(thunder.left) == storm.first().delay
}

test "a scribble's saved file isn't flattened, from a link or from a drag" with test_tabs {
  set_time_limit(120s)
  is_linked = each(true, false)
  tab = open_wide(if is_linked { "/#{nine_passes}" } else { "/" })
  if is_linked {
    expect figures(tab) == ["208 m", "0.6 s", "6.4 s", "6,089"]
  } else {
    drag_through(tab, overhead_line())
  }

  thunder = thunder_in(saved_sound(tab))
  expect flatness(thunder) <= 800 and loudness(thunder) >= 20_000
  expect first_sound(thunder.right) == storm_in_address(tab).first().delay
}

// A line that comes down from the cloud, and goes to and fro across the listener's line of sight.
// Its distance and its width are in meters, and its angle is in degrees from upright.
data Scribble {
  distance: Int where 10 <= it <= 900,
  angle: Int where -80 <= it <= 80,
  width: Int where 130 <= it <= 500,
  passes: Int where 2 <= it <= 60,
  ends_at_listener: Bool,
  seed: u32,
}

fn storm_of(scribble: Scribble) -> Storm {
  angle = F64(scribble.angle).to_radians()
  outward = Vector { x: angle.sin(), y: angle.cos() }
  passes = List.filled_by(scribble.passes + 1, i => {
    aside = F64(scribble.width) * (F64(i % 2) - 0.5)
    place = outward * F64(scribble.distance) + outward.sideways() * aside
    (place.x.to_int_clamped(), place.y.to_int_clamped(10, 2_400))
  })

  ending: List<(Int, Int)> = if scribble.ends_at_listener { [(100, 0)] } else { [] }
  Storm(Bolt.grow(stroke_of([(passes[0].0, 2_100)] + passes + ending), scribble.seed), 0)
}

test "no scribble is flattened, a close one is a bang, and the rest of its bolt is heard" (
  scribble: Scribble,
) {
  set_time_limit(120s)
  storm = storm_of(scribble)
  thunder = thunder_of(storm)
  seconds = tenths(thunder).chunks(10).map(top)
  expect flatness(thunder) <= 800
  expect seconds[0] >= 16_000 or not storm.is_close()

  // The trunk comes down from 2.1 km, which is over six seconds away.
  expect seconds[3..6].all(second => second >= 1_000)
}

test "a damper glides down to a tenth that's lowered and back up, and leaves the others" {
  var damper = Damper()
  damper.lower([2, 2])
  expect List.filled_by(11, half => damper.apply(-1_000, half * 800))
    == [-1_000, -1_000, -1_000, -900, -800, -800, -800, -900, -1_000, -1_000, -1_000]
}
