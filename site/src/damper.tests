// Thunders that would be flattened if nothing turned them down.
import ./bolt { Bolt }
import ./samples { stroke_of }
import ./sketch { Sketch }
import ./storm { Storm }
import ./thunder { Thunder }
import ./voices { Voices }

fn level(samples: [i16]) -> Int {
  (samples.sum(sample => Int(sample) * sample) / 1_600).isqrt()
}

fn loudness(thunder: Thunder) -> Int {
  (thunder.left.chunks(1_600).map(level) + thunder.right.chunks(1_600).map(level)).max() else 0
}

// Of the 1,600 samples in a tenth, the most that are above 90% of their ear's peak.
fn flatness(thunder: Thunder) -> Int {
  var most = 0
  for track in [thunder.left, thunder.right] {
    sizes = track.map(sample => Int(sample).abs())
    peak = F64(sizes.max() else 0)
    for tenth in sizes.chunks(1_600) {
      most = max(most, tenth.count(size => F64(size) / peak > 0.9))
    }
  }

  most
}

const nine_passes = "AQAAAAH9RAAA-uwINPrsAUr78AJY_UQCsv6YAlj_nAFK_pgCWP1EArL78AJY-uwBSvvwAlj9RAKy_p"
  + "gCWP-cAUr-mAJY_UQCsvvwAlj67AFK-_ACWP1EArL-mAJY_5wBSv6YAlj9RAKy-_ACWPrsAUr78AJY_UQCsv6YAlj_nAFK"
  + "_pgCWP1EArL78AJY-uwBSvvwAlj9RAKy_pgCWP-cAUoAJg"

fn along_ring() -> Storm {
  Sketch.from_code(nine_passes)?.storm() else panic("the link is broken")
}

fn overhead(seed: u32) -> Storm {
  passes = List.filled_by(41, i => (-850 + 300 * (i % 2), 300))
  Storm(Bolt.grow(stroke_of([(-850, 2100)] + passes), seed), -70_000)
}

test "a dense scribble isn't flattened, and is still loud and on time" {
  set_time_limit(120s)
  storm = if each(none, some(1), some(2)) is some(seed) {
    overhead(u32(seed))
  } else {
    along_ring()
  }

  thunder = Thunder.of(storm, Voices())
  expect flatness(thunder) <= 800
  expect loudness(thunder) >= 20_000
  expect thunder.left.find_where(sample => sample != 0) == storm.first().delay
}
