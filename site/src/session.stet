// The storm that's on the page. Only this file can change it.
import worker
import ./branch { Branch }
import ./playback
import ./scene { Scene }
import ./shapes { Shape }
import ./sharing
import ./sketch { Sketch }
import ./stroke { Stroke }
import ./world { Spot, Vector, meter }

var scene = Scene(opening_sketch())
pub var has_changed = false

// This goes up whenever a bolt appears, even if it's the same one again, and when a branch or the
// forks come or go, but not for a walk.
pub var bolts_shown = 0

pub live sketch = @scene.sketch
pub live storm = @scene.storm

// This is none while it's being worked out.
pub live thunder = @scene.thunder

fn opening_sketch() -> Sketch {
  var stroke = Stroke(Vector { x: 150.0, y: 2_150.0 })
  for (x, y) in [(420.0, 1_600.0), (330.0, 1_150.0), (720.0, 600.0), (640.0, 0.0)] {
    stroke.extend(Vector { x, y })
  }

  Sketch { stroke, seed: 11, listener: -700 * meter }
}

pub fn open(opened: Sketch) { show(Scene(opened)) }

fn show(take shown: Scene) {
  @scene = shown
  @bolts_shown += 1
  note_change()
}

// Goes back to the storm that the page opens with. A strike stops, even if it's that storm's.
pub fn start_over() {
  if @has_changed { open(opening_sketch()) } else { playback.stop() }
  @has_changed = false
}

pub fn grow_bolt(stroke: Stroke) { grow(stroke, @sketch.listener) }

pub fn grow_shape(shape: Shape) { grow(shape.stroke(new_seed()), shapes.listener) }

fn grow(stroke: Stroke, listener: Spot) {
  open(Sketch { stroke, seed: new_seed(), listener, has_forks: @sketch.has_forks })
  sharing.add_step()
}

pub fn add_branch(branch: Branch) {
  show(@scene.with_branch(branch))
  sharing.add_step()
}

pub fn remove_branch(cut: Int) {
  show(@scene.without_branch(cut))
  sharing.add_step()
}

pub fn flip_forks() {
  show(@scene.with_forks(not @sketch.has_forks))
  sharing.add_step()
}

pub fn new_seed() -> u32 { u32(Random.below(1 << 32)) }

pub fn move_listener(to: Spot) {
  if to == @storm.listener { return }

  @scene.move_listener(to)
  note_change()
}

fn note_change() {
  @has_changed = true

  // The sound of one storm must never be played over the picture of another.
  playback.stop()
}

task synthesize {
  run while @thunder is none
  restart on @sketch

  // A listener who is being dragged will have moved on before this is over.
  await sleep(80ms)
  heard = copy @scene
  recording = await worker.run(() => heard.record()) else heard.record()
  @scene.accept(recording)
}
