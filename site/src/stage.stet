// The landscape, with all that's drawn over it.
import browser
import ./camera { Camera }
import ./canvas { fresh_pen }
import ./clouds
import ./scenery

var camera = Camera.fit(1280.0, 560.0)
var puffs = clouds.puffs()

fn follow_size(element: HTMLElement) {
  ResizeObserver(_ => @camera = Camera.fit(F64(element.client_width), F64(element.client_height)))
    .observe(element)
}

task paint_scenery {
  restart on @camera

  await next_draw()
  if fresh_pen("night", @camera) is some(pen) { scenery.paint(pen, @camera, @puffs, scenery.night) }
  if fresh_pen("flash", @camera) is some(pen) { scenery.paint(pen, @camera, @puffs, scenery.flash) }
}

pub view Stage() {
  <div class="stage" on.mount={follow_size(element)}>
    <canvas id="night" aria-hidden="true"></canvas>
    <canvas id="flash" aria-hidden="true"></canvas>
    <h1>"Draw Your Own Thunder"</h1>
  </div>
}
