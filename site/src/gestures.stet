// What the pointer is doing on the stage. It does one thing at a time, so a second finger is
// ignored. Nothing is lost if a gesture is called off.
import ./session
import ./stroke { Stroke }
import ./world { Vector }

type Gesture = idle | drawing(Stroke)

var gesture = Gesture.idle
var pointer_id = 0

// Whether the latest stroke was too short to make a bolt.
pub var was_too_short = false

pub live stroke: Stroke? = if @gesture is :drawing(line) { line } else { none }

pub fn begin_drawing(id: Int, place: Vector) {
  if @gesture is not :idle { return }

  @gesture = :drawing(Stroke(place))
  @pointer_id = id
  @was_too_short = false
}

pub fn move(id: Int, place: Vector) {
  if id != @pointer_id { return }
  if edit @gesture is :drawing(line) { line.extend(place) }
}

pub fn finish(id: Int) {
  if id != @pointer_id { return }

  if @gesture is :drawing(line) {
    @was_too_short = not line.is_long_enough()
    if not @was_too_short { session.grow_bolt(line) }
  }

  @gesture = :idle
}

pub fn call_off() { @gesture = :idle }

pub fn lose_pointer(id: Int) {
  if id == @pointer_id { call_off() }
}

// A button that's let go in another window may never be reported.
task call_off_on_leaving {
  loop {
    await Window.wait_for(["blur"])
    call_off()
  }
}
