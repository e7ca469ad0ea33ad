// The storm that's on the page. Only this file can change it.
import ./bolt { Bolt }
import ./storm { Storm }
import ./stroke { Stroke }
import ./world { Across, Vector, meter }

pub var storm = Storm(Bolt.grow(opening_stroke(), 11), -700 * meter)

fn opening_stroke() -> Stroke {
  var stroke = Stroke(Vector { x: 150.0, y: 2_150.0 })
  for (x, y) in [(420.0, 1_600.0), (330.0, 1_150.0), (720.0, 600.0), (640.0, 0.0)] {
    stroke.extend(Vector { x, y })
  }

  stroke
}

pub fn grow_bolt(stroke: Stroke) {
  @storm = Storm(Bolt.grow(stroke, u32(Random.below(1 << 32))), @storm.listener)
}

pub fn move_listener(to: Across) {
  if to != @storm.listener { @storm.move_listener(to) }
}
