// The figure with the lantern. It's a slider too, so the arrow keys can walk it.
import ./camera { Camera }
import ./gestures
import ./playback
import ./session
import ./words
import ./world { meters }

pub view Listener(camera: Camera) {
  live place = meters(session.storm.listener)
  live edge = camera.edge().floor()

  <div
    class="listener"
    role="slider"
    tabindex="0"
    aria-label="Where you stand"
    aria-valuemin={-@edge}
    aria-valuemax={@edge}
    aria-valuenow={@place}
    aria-valuetext={words.bearing(session.storm.listener - session.storm.bolt.foot().x)}
    style.left="{camera.x(session.storm.listener)}px"
    style.top="{camera.ground}px"
    on.keydown.enter={playback.strike()}
    on.keyup={gestures.release_key()}
    on.blur={gestures.stop_stepping()}
    on.keydown={
      // With either of these, an arrow key is the browser's Back or Forward.
      if event.alt or event.meta { return }

      stride = if event.shift { 10.0 } else { 100.0 }
      target = match event.key {
        "ArrowLeft" | "ArrowDown" => @place - stride
        "ArrowRight" | "ArrowUp" => @place + stride
        "Home" => -@edge
        "End" => @edge
        else => return
      }
      event.prevent_default()
      gestures.step_to(target.clamp(-@edge, @edge), is_repeat: event.repeat)
    }
  >
    <svg viewBox="-20 -40 40 40" aria-hidden="true">
      <path class="limbs" d="M -2 -12 L -3 -1 M 2 -12 L 3 -1 M 3 -22 L 10 -18 V -15"/>
      <path class="coat" d="M -3.5 -24 H 3.5 L 6 -10 H -6 Z"/>
      <circle class="coat" cy="-28.5" r="3.4"/>
      <rect class="lantern" x="8" y="-15" width="4" height="5.5" rx="1.2"/>
    </svg>
    <span aria-hidden="true">"‹ you ›"</span>
  </div>
}

// Whether a pixel is on the figure, or near enough to it for a finger.
pub fn is_under(x: F64, y: F64, camera: Camera) -> Bool {
  (x - camera.x(session.storm.listener)).abs() <= 24.0 and y >= camera.ground - 44.0
}
