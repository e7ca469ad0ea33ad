// The landscape, with all that's drawn over it.
import browser
import ./aim
import ./camera { Camera }
import ./canvas { fresh_pen }
import ./caption
import ./clouds
import ./gestures
import ./lightning
import ./listener { Listener }
import ./overlay { Overlay }
import ./playback
import ./ripples
import ./scenery
import ./segment { Segment }
import ./session
import ./world { Vector, meters }

var camera = Camera.fit(1280.0, 560.0)
var puffs = clouds.puffs()

// Where a mouse or a pen is. A finger leaves nothing behind when it lifts.
var mouse: Vector? = none

// Where it was let go, if it's still there. That's a new branch's tip, and marks would hide its
// strike.
var released_at: Vector? = none
live is_watching = @released_at is not none and playback.phase != :resting

// The segment that a press there would take.
live pointed: Segment? = if @mouse is some(pixel)
    and (gestures.is_idle or gestures.is_clicking)
    and not @is_watching
    and not starts_walk(pixel) {
  aim.segment_at(pixel, session.storm.bolt, @camera)
} else {
  none
}

live can_branch_here = @mouse is some(pixel)
  and gestures.starts_branch(@camera.place_under(pixel))
  and session.sketch.has_ink_for_branch()

fn follow_size(element: HTMLElement) {
  ResizeObserver(_ => refit(F64(element.client_width), F64(element.client_height))).observe(element)
}

// All that's heard has to show. A walk stays within the picture, so it needs no refit.
fn refit(width: F64, height: F64) {
  // The picture never moves under a drag.
  gestures.call_off()
  @camera = Camera.fit(width, height, extent: meters(session.storm.extent()))
}

task fit_each_bolt {
  restart on session.bolts_shown

  refit(@camera.width, @camera.height)
}

task paint_scenery {
  restart on @camera

  await next_draw()
  if fresh_pen("night", @camera) is some(pen) { scenery.paint(pen, @camera, @puffs, scenery.night) }
  if fresh_pen("flash", @camera) is some(pen) { scenery.paint(pen, @camera, @puffs, scenery.flash) }
}

task paint_lightning {
  restart on @camera, session.storm, playback.shown, caption.text

  await next_draw()
  pen = fresh_pen("bolt", @camera) else return
  lightning.paint(pen, @camera, session.storm, playback.shown)

  // The style sheet blurs this copy, which gives the bolt its halo.
  halo = fresh_pen("halo", @camera) else return
  halo.draw_image(pen.canvas, 0, 0, @camera.width, @camera.height)
  lightning.paint_reflection(pen, @camera, halo.canvas)
  for selector in [".caption", ".listener span"] {
    if document.query_selector(selector) is some(words) {
      lightning.clear_reflection(pen, @camera, words)
    }
  }

  if playback.shown is :after_flash(now) { ripples.paint(pen, @camera, session.storm, now) }
}

fn pixel_of(event: PointerEvent) -> Vector { Vector { x: event.x, y: event.y } }

fn starts_walk(pixel: Vector) -> Bool {
  listener.is_under(pixel.x, pixel.y, @camera) or @camera.place_under(pixel).y <= 0.0
}

fn press(event: PointerEvent) {
  // If this pointer is still dragging, its release went missing.
  gestures.lose_pointer(event.id)
  @released_at = none
  if event.button != 0 { return }

  pixel = pixel_of(event)
  if starts_walk(pixel) {
    is_on_listener = listener.is_under(pixel.x, pixel.y, @camera)
    gestures.begin_walking(event.id, pixel, @camera, is_picked_up: is_on_listener)
  } else {
    pressed = aim.segment_at(pixel, session.storm.bolt, @camera)
    gestures.begin_in_sky(event.id, pixel, @camera, pressed)
  }

  drag(event)
}

fn drag(event: PointerEvent) {
  // A menu that opens during a drag takes the release, and the page is never told.
  buttons = browser.event_of(event.handle)?.as<MouseEvent>()?.buttons
  if buttons == 0 and not event.touch { gestures.lose_pointer(event.id) }

  if @released_at is some(pixel) and gestures.has_strayed(pixel, pixel_of(event)) {
    @released_at = none
  }

  @mouse = if event.touch { none } else { pixel_of(event) }
  gestures.move(event.id, pixel_of(event), @camera)
}

// A browser may not report the last few pixels before a finger lifts.
fn release(event: PointerEvent) {
  gestures.move(event.id, pixel_of(event), @camera)
  gestures.finish(event.id)
  @released_at = pixel_of(event)
}

pub view Stage() {
  <div
    class="stage"
    class.drawing={gestures.stroke is not none}
    on.mount={follow_size(element)}
    on.pointerdown={press(event)}
    on.pointermove={drag(event)}
    on.pointerup={release(event)}
    on.pointerleave={@mouse = none}
    on.pointercancel={gestures.lose_pointer(event.id)}
  >
    <canvas id="night" aria-hidden="true"></canvas>
    <canvas
      id="flash"
      aria-hidden="true"
      style.--flash={lightning.flash_at(playback.phase)}
      style.--root="{@camera.x(session.storm.bolt.root().x)}px"
    ></canvas>
    <canvas id="halo" aria-hidden="true"></canvas>
    <canvas id="bolt" role="img" aria-label="Forked lightning over a lake at night"></canvas>
    <div class="shore" style.top="{@camera.ground}px"></div>
    <Overlay camera={@camera} pointed={@pointed} can_branch={@can_branch_here}/>
    <Listener camera={@camera}/>
    <h1>"Draw Your Own Thunder"</h1>
    <p class="caption" role="status">{caption.text}</p>
  </div>
}
