// The storm that's on the page. Only this file can change it.
import worker
import ./bolt { Bolt }
import ./playback
import ./shapes { Shape }
import ./storm { Storm }
import ./stroke { Stroke }
import ./thunder { Thunder }
import ./voices { Voices }
import ./world { Across, Vector, meter }

pub var storm = Storm(Bolt.grow(opening_stroke(), 11), -700 * meter)

// This is none while it's being worked out.
pub var thunder: Thunder? = none

fn opening_stroke() -> Stroke {
  var stroke = Stroke(Vector { x: 150.0, y: 2_150.0 })
  for (x, y) in [(420.0, 1_600.0), (330.0, 1_150.0), (720.0, 600.0), (640.0, 0.0)] {
    stroke.extend(Vector { x, y })
  }

  stroke
}

pub fn grow_bolt(stroke: Stroke) {
  @storm = Storm(Bolt.grow(stroke, new_seed()), @storm.listener)
  forget_thunder()
}

pub fn grow_shape(shape: Shape) {
  move_listener(shapes.listener)
  grow_bolt(shape.stroke(new_seed()))
}

fn new_seed() -> u32 { u32(Random.below(1 << 32)) }

pub fn move_listener(to: Across) {
  if to == @storm.listener { return }

  @storm.move_listener(to)
  forget_thunder()
}

// The sound of one storm must never be played over the picture of another.
fn forget_thunder() {
  @thunder = none
  playback.stop()
}

task synthesize {
  run while @thunder is none
  restart on @storm

  // A listener who is being dragged will have moved on before this is over.
  await sleep(80ms)
  heard = copy @storm
  @thunder = await worker.run(() => Thunder.of(heard, Voices())) else Thunder.of(heard, Voices())
}
