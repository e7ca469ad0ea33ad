// Paints the sound on its way to the listener, as a ripple that travels from each part of the bolt.
import browser
import ./camera { Camera }
import ./lightning { hue_at }
import ./storm { Arrival, Storm, sample_rate }
import ./world { Vector }

// A ripple for every segment would be a smear.
const segments_to_a_ripple = 9

pub fn paint(pen: CanvasRenderingContext2D, camera: Camera, storm: Storm, now: Int) {
  ear = camera.pixel(storm.ear())
  fade_in = min(F64(now) / F64(sample_rate), 1.0)
  pen.line_width = 1.2
  for arrival in storm.arrivals {
    if arrival.delay <= now or arrival.segment.depth % segments_to_a_ripple != 0 { continue }

    place = place_of(arrival, camera.pixel(arrival.segment.middle()), ear, now)
    half = (place - ear).sideways().with_length(min(5.0, (place - ear).length() / 5.0))
    opacity = fade_in * (0.15 + 0.5 * F64(arrival.segment.strength) / 100.0)
    pen.stroke_style =
      "hsl({hue_at(arrival.delay, storm).round()} 100% 78% / {opacity.round_to(2)})"
    pen.begin_path()
    pen.move_to(place.x - half.x, place.y - half.y)
    pen.line_to(place.x + half.x, place.y + half.y)
    pen.stroke()
  }
}

// A ripple leaves its source at the flash, and reaches the ear just as it's heard.
fn place_of(arrival: Arrival, source: Vector, ear: Vector, now: Int) -> Vector {
  source + (ear - source) * (F64(now) / F64(arrival.delay))
}
