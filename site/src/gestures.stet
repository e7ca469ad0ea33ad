// What the pointer and the keys are doing on the stage. The pointer does one thing at a time, so a
// second finger is ignored. Nothing is lost if a gesture is called off.
import ./bolt { Segment }
import ./pen { Pen }
import ./playback
import ./session
import ./sprout { Sprout }
import ./stroke { Stroke }
import ./world { Point, Spot, Vector, meters }

// `grip` is how many meters the listener is to the right of the pointer that holds them.
type Gesture = idle | drawing(Pen) | branching(Sprout) | walking(start: Spot, grip: F64)

// Why a drag made nothing.
pub type Setback = short_line | short_branch | no_ink

var gesture = Gesture.idle
var pointer_id = 0
var last_setback = Setback.short_line

// Whether a key has walked the listener, and the figure has kept the focus with no strike since.
pub var has_stepped = false

// Whether that key is repeating.
pub var is_key_held = false

// This lasts for a few seconds after the drag.
pub live setback: Setback? = if mention.running { @last_setback } else { none }
pub live stroke: Stroke? = if @gesture is :drawing(pen) { pen.line } else { none }
pub live sprout: Sprout? = if @gesture is :branching(growing) { growing } else { none }
pub live is_idle = @gesture is :idle
pub live is_walking = @gesture is :walking(_, _)

pub fn begin_drawing(id: Int, place: Vector) { begin(id, :drawing(Pen(place))) }

pub fn begin_branching(id: Int, place: Vector, parent: Segment) {
  begin(id, :branching(Sprout(parent, place, session.sketch.ink_left())))
}

// A listener who is picked up stays where they are, and otherwise they come to the pointer.
pub fn begin_walking(id: Int, place: Vector, is_picked_up: Bool) {
  start = session.sketch.listener
  begin(id, :walking(start, if is_picked_up { meters(start) - place.x } else { 0.0 }))
}

fn begin(id: Int, started: Gesture) {
  if @gesture is not :idle { return }

  @gesture = started
  @pointer_id = id
  mention.stop()
}

// `reach` is how many meters the listener may go to each side.
pub fn move(id: Int, place: Vector, reach: F64) {
  if id != @pointer_id { return }

  if edit @gesture is :drawing(pen) { pen.move_to(place) }
  if edit @gesture is :branching(growing) { growing.move_to(place) }
  if @gesture is :walking(_, grip) { stand_at((place.x + grip).clamp(-reach, reach)) }
}

// Moves the listener by a key.
pub fn step_to(across: F64, is_repeat: Bool) {
  if @gesture is not :idle { return }

  @has_stepped = true
  @is_key_held = is_repeat
  stand_at(across)
}

pub fn release_key() { @is_key_held = false }

pub fn stop_stepping() {
  release_key()
  @has_stepped = false
}

task stop_stepping_at_strike {
  run while @has_stepped and playback.phase != :resting

  stop_stepping()
}

fn stand_at(across: F64) {
  session.move_listener(Point.nearest_meter(Vector { x: across }).x)
}

pub fn finish(id: Int) {
  if id != @pointer_id { return }

  match @gesture {
    :drawing(pen) if pen.line.is_long_enough() => {
      session.grow_bolt(pen.line)
      playback.strike()
    }
    :drawing(_) => mention(:short_line)
    :branching(growing) if growing.branch(session.new_seed()) is some(branch) => {
      session.add_branch(branch)
      playback.strike()
    }
    :branching(_) =>
      mention(if session.sketch.has_ink_for_branch() { :short_branch } else { :no_ink })
    :walking(_, _) => playback.strike()
    :idle => {}
  }

  @gesture = :idle
}

action mention(reason: Setback) {
  restart if running

  @last_setback = reason
  await sleep(4s)
}

// Another bolt may have ink to spare.
task forget_setback {
  restart on session.bolts_shown

  mention.stop()
}

pub fn call_off() {
  if @gesture is :walking(start, _) { session.move_listener(start) }
  @gesture = :idle
}

pub fn lose_pointer(id: Int) {
  if id == @pointer_id { call_off() }
}

// A button that's let go in another window may never be reported.
task call_off_on_leaving {
  loop {
    await Window.wait_for(["blur"])
    call_off()
  }
}
