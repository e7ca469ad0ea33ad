// Paints the bolt, at each phase of a strike.
import browser
import ./camera { Camera }
import ./playback { Phase }
import ./segment { Segment, Strength }
import ./storm { Arrival, Storm, sample_rate, seconds }

// Segments are painted in batches, since each change of the pen takes time.
const color_bands = 40

// In pixels: from the ground down to the lake, and from any words to the reflection.
const shore_height = 7.0
const word_clearance = 4.0

// A width is in pixels. A branch is strong, and has four fifths of the trunk's.
table Weight | width: F64 | opacity: F64 {
  heavy      | 2.4        | 1.0
  strong     | 1.92       | 1.0
  medium     | 1.3        | 0.85
  light      | 1.0        | 0.62
  faint      | 0.8        | 0.45
}

// If the rows left out a strength, the proof that every segment is drawn would fail.
table weight_of(strength: Strength) -> Weight {
  81..=100 => :heavy
  61..=80  => :strong
  26..=60  => :medium
  13..=25  => :light
  1..=12   => :faint
}

// How long each layer of a glow lasts, its opacity and its boldness. The briefest is the brightest.
const glow_layers = [(600, 0.3, 2.0), (330, 0.5, 2.8), (140, 0.8, 3.6)]

// The first sound is gold, and later ones pass through pink to blue.
pub fn hue_at(delay: Int, storm: Storm) -> F64 {
  (first, last) = (storm.first().delay, storm.last().delay)
  share = (F64(delay - first) / F64(max(last - first, 1))).clamp(0.0, 1.0)
  (46.0 - 195.0 * share).floor_mod(360.0)
}

// How bright the flash still is, from 0 to 1. It never flickers.
pub fn flash_at(phase: Phase) -> F64 {
  if phase is :after_flash(now) { (-seconds(now) / 0.4).exp() } else { 0.0 }
}

pub fn paint(pen: CanvasRenderingContext2D, camera: Camera, storm: Storm, phase: Phase) {
  // Every segment is drawn, except while the leader is still on its way down.
  claim if phase is not :leader(_) {
    every segment in storm.bolt.segments { trace_segment(segment: segment) called }
  }

  // After the flash there's a glow, and it's only ever that of this storm at this moment.
  claim if phase is :after_flash(moment) { paint_glow(now: moment) called }
  claim before paint_glow(storm: lit, now: at) { lit == storm and phase == :after_flash(at) }

  match phase {
    :resting => paint_by_time(pen, camera, storm, storm.arrivals)
    :leader(progress) => {
      depth = progress * F64(storm.bolt.drawn_depth())
      reached = storm.bolt.segments.filter(segment => F64(segment.depth) < depth)
      paint_segments(pen, camera, reached, "#b9b3ff", opacity: 0.8, boldness: 0.6)
    }
    :after_flash(now) => {
      paint_hearing(pen, camera, storm, now)
      flash = flash_at(phase)
      if flash < 0.02 { return }
      paint_segments(pen, camera, storm.bolt.segments, "white", flash.sqrt(), 0.6 + 0.9 * flash)
    }
  }
}

// What's yet to be heard is gray, what has been heard has its color, and what's arriving glows.
fn paint_hearing(pen: CanvasRenderingContext2D, camera: Camera, storm: Storm, now: Int) {
  claim every arrival in storm.arrivals { trace_segment(segment: arrival.segment) called }

  heard = storm.arriving(0, now + 1)
  paint_segments(pen, camera, segments_of(storm.arrivals[heard.size..]), "#7f86b5", opacity: 0.55)
  paint_by_time(pen, camera, storm, heard)
  paint_glow(pen, camera, storm, now)
}

fn paint_glow(pen: CanvasRenderingContext2D, camera: Camera, storm: Storm, now: Int) {
  // A segment glows from the sample at which it's heard, for 0.6 seconds, and at no other time.
  claim every arrival in storm.arrivals {
    not is_fresh(arrival, now) or trace_segment(segment: arrival.segment) called
  }

  claim before trace_segment(segment: traced) {
    any arrival in storm.arrivals { arrival.segment == traced and is_fresh(arrival, now) }
  }

  for (color, thickness) in [("hsl({hue_at(now, storm)} 100% 72%)", 1.0), ("white", 0.45)] {
    for (milliseconds, opacity, boldness) in glow_layers {
      glowing = segments_of(storm.arriving(now - milliseconds * sample_rate / 1_000, now + 1))
      paint_segments(pen, camera, glowing, color, opacity, boldness * thickness)
    }
  }
}

spec fn is_fresh(arrival: Arrival, now: Int) -> Bool { 0 <= now - arrival.delay <= 9_600 }

// Colors the earliest arrivals, or all of them, by when they're heard.
fn paint_by_time(pen: CanvasRenderingContext2D, camera: Camera, storm: Storm, heard: [Arrival]) {
  claim every arrival in heard { trace_segment(segment: arrival.segment) called }

  band_size = storm.arrivals.size / color_bands + 1
  var start = 0
  while start < heard.size {
    band = heard[start..min(start + band_size, heard.size)]
    color = "hsl({hue_at(band[0].delay, storm)} 100% 74%)"
    paint_segments(pen, camera, segments_of(band), color)
    start += band.size
  }
}

fn segments_of(arrivals: [Arrival]) -> List<Segment> { arrivals.map(arrival => arrival.segment) }

fn paint_segments(
  pen: CanvasRenderingContext2D,
  camera: Camera,
  segments: [Segment],
  color: Str,
  opacity: F64 = 1.0,
  boldness: F64 = 1.0,
) {
  claim every segment in segments { trace_segment(segment: segment) called }
  claim before trace_segment(segment: traced) { segments.has(traced) }

  pen.stroke_style = color
  pen.line_cap = :round
  for done, weight in Weight.all {
    pen.begin_path()
    for at, segment in segments {
      invariant every i, other in segments {
        spec rank = Int(weight_of(other.strength))
        rank > done or (rank == done and i >= at) or trace_segment(segment: other) called
      }

      if weight_of(segment.strength) == weight { trace_segment(pen, camera, segment) }
    }

    pen.line_width = weight.width * boldness * (camera.scale / 0.2).clamp(0.7, 1.4)
    pen.global_alpha = opacity * weight.opacity
    pen.stroke()
  }

  pen.global_alpha = 1
}

fn trace_segment(pen: CanvasRenderingContext2D, camera: Camera, segment: Segment) {
  pen.move_to(camera.x(segment.from.x), camera.y(segment.from.y))
  pen.line_to(camera.x(segment.to.x), camera.y(segment.to.y))
}

// Mirrors a picture of the sky in the lake, in rippling strips.
pub fn paint_reflection(pen: CanvasRenderingContext2D, camera: Camera, sky: HTMLCanvasElement) {
  sharpness = F64(sky.width) / camera.width
  lake_top = camera.ground + shore_height
  strips = ((camera.height - lake_top) / 3.0).to_int_clamped(0, 100)
  for strip in 0..strips {
    share = F64(strip) / F64(strips)
    ripple = (F64(strip) * 2.4).sin() * (1.0 + 5.0 * share)
    source_top = (camera.ground - F64(strip + 1) * 6.0) * sharpness
    pen.global_alpha = 0.55 * (1.0 - share)
    pen.draw_image(
      sky,
      0,
      source_top,
      sky.width,
      6.0 * sharpness,
      ripple,
      lake_top + F64(strip) * 3.0,
      camera.width,
      2,
    )
  }

  pen.global_alpha = 1
}

// Takes the reflection out from behind these words, and leaves the bolt above it whole.
pub fn clear_reflection(pen: CanvasRenderingContext2D, camera: Camera, words: Element) {
  (box, frame) = (words.get_bounding_client_rect(), pen.canvas.get_bounding_client_rect())
  top = max(box.top - frame.top - word_clearance, (camera.ground + shore_height).floor())
  bottom = box.bottom - frame.top + word_clearance
  left = box.left - frame.left - word_clearance
  pen.clear_rect(left, top, box.width + 2.0 * word_clearance, bottom - top)
}
