// What the pointer and the keys are doing on the stage. The pointer does one thing at a time, so a
// second finger is ignored. Nothing is lost if a gesture is called off.
import ./camera { Camera }
import ./pen { Pen }
import ./playback
import ./segment { Segment }
import ./session
import ./sprout { Refusal, Sprout }
import ./stroke { Stroke }
import ./world { Point, Spot, Vector, cloud_base, meters }

// `grip` is how many meters the listener is to the right of the pointer that holds them.
type Gesture = idle | clicking(Click) | dragging(Drag) | walking(start: Spot, grip: F64)

type Drag = drawing(Pen) | branching(Sprout)

// A press by this segment. It turns into its drag once the pointer has moved `click_range` pixels,
// and until then that follows the pointer unseen.
data Click { pixel: Vector, segment: Segment, drag: Drag }

const click_range = 5.0

// Why a drag made nothing.
pub type Setback = short_line | no_branch(Refusal)

var gesture = Gesture.idle
var pointer_id = 0
var last_setback = Setback.short_line

// Whether a key has walked the listener, and the figure has kept the focus with no strike since.
pub var has_stepped = false

// Whether that key is repeating.
pub var is_key_held = false

// This lasts for a few seconds after the drag.
pub live setback: Setback? = if mention.running { @last_setback } else { none }

pub live stroke: Stroke? = if @gesture is :dragging(:drawing(pen)) { pen.line } else { none }
pub live sprout: Sprout? = if @gesture is :dragging(:branching(growing)) { growing } else { none }

pub live is_clicking = @gesture is :clicking(_)
pub live is_idle = @gesture is :idle
pub live is_walking = @gesture is :walking(_, _)

// A drag from up in the cloud makes a new bolt, even if it begins on the old one.
pub fn starts_branch(place: Vector) -> Bool { place.y < meters(cloud_base) }

// `pressed` is the segment that the pointer is at, if it's by the bolt.
pub fn begin_in_sky(id: Int, pixel: Vector, camera: Camera, pressed: Segment?) {
  (place, edge) = (camera.place_under(pixel), camera.edge())
  drag: Drag = if pressed is some(parent) and starts_branch(place) {
    :branching(Sprout(parent, place, session.sketch.ink_left(), edge))
  } else {
    :drawing(Pen(place, edge))
  }

  segment = pressed else return begin(id, :dragging(drag))
  begin(id, :clicking(Click { pixel, segment, drag }))
}

// A listener who is picked up stays where they are, and otherwise they come to the pointer.
pub fn begin_walking(id: Int, pixel: Vector, camera: Camera, is_picked_up: Bool) {
  (start, hand) = (session.sketch.listener, camera.within_edges(camera.place_under(pixel).x))
  begin(id, :walking(start, if is_picked_up { meters(start) - hand } else { 0.0 }))
}

fn begin(id: Int, started: Gesture) {
  if @gesture is not :idle { return }

  @gesture = started
  @pointer_id = id
  mention.stop()
}

pub fn move(id: Int, pixel: Vector, camera: Camera) {
  if id != @pointer_id { return }

  place = camera.place_under(pixel)
  if @gesture is :clicking(click) and has_strayed(click.pixel, pixel) {
    @gesture = :dragging(click.drag)
  }

  if edit @gesture is :clicking(click) { click.drag.move_to(place) }
  if edit @gesture is :dragging(drag) { drag.move_to(place) }
  if @gesture is :walking(_, grip) {
    hand = camera.within_edges(place.x)
    stand_at(camera.within_edges(hand + grip))
  }
}

fn Drag.move_to(edit self, place: Vector) {
  match edit self {
    :drawing(pen) => pen.move_to(place)
    :branching(growing) => growing.move_to(place)
  }
}

pub fn has_strayed(from: Vector, to: Vector) -> Bool { (to - from).length() >= click_range }

// Moves the listener by a key.
pub fn step_to(across: F64, is_repeat: Bool) {
  if @gesture is not :idle { return }

  @has_stepped = true
  @is_key_held = is_repeat
  stand_at(across)
}

pub fn release_key() { @is_key_held = false }

pub fn stop_stepping() {
  release_key()
  @has_stepped = false
}

task stop_stepping_at_strike {
  run while @has_stepped and playback.phase != :resting

  stop_stepping()
}

fn stand_at(across: F64) {
  session.move_listener(Point.nearest_meter(Vector { x: across }).x)
}

pub fn finish(id: Int) {
  if id != @pointer_id { return }

  match @gesture {
    :idle => {}
    :clicking(click) => finish_click(click)
    :dragging(:drawing(pen)) => finish_line(pen.line)
    :dragging(:branching(growing)) => finish_branch(growing)
    :walking(_, _) => playback.strike()
  }

  @gesture = :idle
}

fn finish_line(line: Stroke) {
  if not line.is_long_enough() { return mention(:short_line) }

  session.grow_bolt(line)
  playback.strike()
}

fn finish_branch(growing: Sprout) {
  branch = growing.branch(session.new_seed()) catch refusal { return mention(:no_branch(refusal)) }
  session.add_branch(branch)
  playback.strike()
}

// The trunk and the forks can't be removed, so a click on one is a drag that didn't get anywhere.
fn finish_click(click: Click) {
  if session.storm.bolt.branch_with(click.segment) is some(cut) {
    session.remove_branch(cut)
    playback.strike()
  } else if click.drag is :branching(growing) {
    mention(:no_branch(growing.shortfall() else :too_close))
  } else {
    mention(:short_line)
  }
}

action mention(reason: Setback) {
  restart if running

  @last_setback = reason
  await sleep(4s)
}

// Another bolt may have ink to spare.
task forget_setback {
  restart on session.bolts_shown

  mention.stop()
}

pub fn call_off() {
  if @gesture is :walking(start, _) { session.move_listener(start) }
  @gesture = :idle
}

pub fn lose_pointer(id: Int) {
  if id == @pointer_id { call_off() }
}

// A button that's let go in another window may never be reported.
task call_off_on_leaving {
  loop {
    await Window.wait_for(["blur"])
    call_off()
  }
}
