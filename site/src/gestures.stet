// What the pointer and the keys are doing on the stage. The pointer does one thing at a time, so a
// second finger is ignored. Nothing is lost if a gesture is called off.
import ./camera { Camera }
import ./pen { Pen }
import ./playback
import ./segment { Segment }
import ./session
import ./sprout { Refusal, Sprout }
import ./stroke { Stroke }
import ./world { Point, Spot, Vector, cloud_base, meters }

// `grip` is how many meters the listener is to the right of the pointer that holds them.
type Gesture = idle | drawing(Pen) | branching(Sprout) | walking(start: Spot, grip: F64)

// A press by this segment, which is a click until the pointer has moved `click_range` pixels.
data Click { pixel: Vector, segment: Segment }

const click_range = 5.0

// Why a drag made nothing.
pub type Setback = short_line | no_branch(Refusal)

var gesture = Gesture.idle
var pointer_id = 0
var click: Click? = none
var last_setback = Setback.short_line

// Whether a key has walked the listener, and the figure has kept the focus with no strike since.
pub var has_stepped = false

// Whether that key is repeating.
pub var is_key_held = false

// This lasts for a few seconds after the drag.
pub live setback: Setback? = if mention.running { @last_setback } else { none }

// A click draws nothing.
pub live stroke: Stroke? = if @click is none and @gesture is :drawing(pen) {
  pen.line
} else {
  none
}

pub live sprout: Sprout? = if @click is none and @gesture is :branching(growing) {
  growing
} else {
  none
}

pub live is_clicking = not @is_idle and @click is not none
pub live is_idle = @gesture is :idle
pub live is_walking = @gesture is :walking(_, _)

pub fn begin_drawing(id: Int, pixel: Vector, camera: Camera) {
  begin(id, :drawing(Pen(camera.place_under(pixel), camera.edge())))
}

// A drag from up in the cloud makes a new bolt, even if it begins on the old one.
pub fn starts_branch(place: Vector) -> Bool { place.y < meters(cloud_base) }

pub fn begin_on_bolt(id: Int, pixel: Vector, camera: Camera, segment: Segment) {
  (place, edge) = (camera.place_under(pixel), camera.edge())
  drag: Gesture = if starts_branch(place) {
    :branching(Sprout(segment, place, session.sketch.ink_left(), edge))
  } else {
    :drawing(Pen(place, edge))
  }

  begin(id, drag, unless: Click { pixel, segment })
}

// A listener who is picked up stays where they are, and otherwise they come to the pointer.
pub fn begin_walking(id: Int, pixel: Vector, camera: Camera, is_picked_up: Bool) {
  (start, hand) = (session.sketch.listener, camera.within_edges(camera.place_under(pixel).x))
  begin(id, :walking(start, if is_picked_up { meters(start) - hand } else { 0.0 }))
}

fn begin(id: Int, started: Gesture, unless: Click? = none) {
  if @gesture is not :idle { return }

  @gesture = started
  @pointer_id = id
  @click = unless
  mention.stop()
}

pub fn move(id: Int, pixel: Vector, camera: Camera) {
  if id != @pointer_id { return }

  place = camera.place_under(pixel)
  if @click is some(pressed) and has_strayed(pressed.pixel, pixel) { @click = none }
  if edit @gesture is :drawing(pen) { pen.move_to(place) }
  if edit @gesture is :branching(growing) { growing.move_to(place) }
  if @gesture is :walking(_, grip) {
    hand = camera.within_edges(place.x)
    stand_at(camera.within_edges(hand + grip))
  }
}

pub fn has_strayed(from: Vector, to: Vector) -> Bool { (to - from).length() >= click_range }

// Moves the listener by a key.
pub fn step_to(across: F64, is_repeat: Bool) {
  if @gesture is not :idle { return }

  @has_stepped = true
  @is_key_held = is_repeat
  stand_at(across)
}

pub fn release_key() { @is_key_held = false }

pub fn stop_stepping() {
  release_key()
  @has_stepped = false
}

task stop_stepping_at_strike {
  run while @has_stepped and playback.phase != :resting

  stop_stepping()
}

fn stand_at(across: F64) {
  session.move_listener(Point.nearest_meter(Vector { x: across }).x)
}

pub fn finish(id: Int) {
  if id != @pointer_id { return }

  match @gesture {
    :idle => {}
    _ if @click is some(clicked) => finish_click(clicked.segment)
    :drawing(pen) if pen.line.is_long_enough() => {
      session.grow_bolt(pen.line)
      playback.strike()
    }
    :drawing(_) => mention(:short_line)
    :branching(growing) => finish_branch(growing)
    :walking(_, _) => playback.strike()
  }

  @gesture = :idle
}

fn finish_branch(growing: Sprout) {
  branch = growing.branch(session.new_seed()) catch refusal { return mention(:no_branch(refusal)) }
  session.add_branch(branch)
  playback.strike()
}

// The trunk and the forks can't be removed, so a click on one is a drag that didn't get anywhere.
fn finish_click(segment: Segment) {
  if session.storm.bolt.branch_with(segment) is some(cut) {
    session.remove_branch(cut)
    playback.strike()
  } else if @gesture is :branching(growing) {
    mention(:no_branch(growing.shortfall() else :too_close))
  } else {
    mention(:short_line)
  }
}

action mention(reason: Setback) {
  restart if running

  @last_setback = reason
  await sleep(4s)
}

// Another bolt may have ink to spare.
task forget_setback {
  restart on session.bolts_shown

  mention.stop()
}

pub fn call_off() {
  if @gesture is :walking(start, _) { session.move_listener(start) }
  @gesture = :idle
}

pub fn lose_pointer(id: Int) {
  if id == @pointer_id { call_off() }
}

// A button that's let go in another window may never be reported.
task call_off_on_leaving {
  loop {
    await Window.wait_for(["blur"])
    call_off()
  }
}
