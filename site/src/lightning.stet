// Paints the bolt.
import browser
import ./bolt { Segment }
import ./camera { Camera }
import ./storm { Arrival, Storm }

// Segments are painted in batches, since each change of the pen takes time.
const color_bands = 40

// Each row has the strengths that it covers, a width in pixels and an opacity.
const weights = [(61, 100, 2.4, 1.0), (26, 60, 1.3, 0.85), (13, 25, 1.0, 0.62), (1, 12, 0.8, 0.45)]

// The first sound is gold, and later ones pass through pink to blue.
pub fn hue_at(delay: Int, storm: Storm) -> F64 {
  (first, last) = (storm.first().delay, storm.last().delay)
  share = (F64(delay - first) / F64(max(last - first, 1))).clamp(0.0, 1.0)
  (46.0 - 195.0 * share).floor_mod(360.0)
}

// Colors each of these arrivals, which are in order, by when it's heard.
pub fn paint_by_time(
  pen: CanvasRenderingContext2D,
  camera: Camera,
  storm: Storm,
  arrivals: [Arrival],
) {
  for band in arrivals.chunks(storm.arrivals.size / color_bands + 1) {
    color = "hsl({hue_at(band[band.size / 2].delay, storm)} 100% 74%)"
    paint_segments(pen, camera, band.map(arrival => arrival.segment), color)
  }
}

pub fn paint_segments(
  pen: CanvasRenderingContext2D,
  camera: Camera,
  segments: [Segment],
  color: Str,
  opacity: F64 = 1.0,
  boldness: F64 = 1.0,
) {
  pen.stroke_style = color
  pen.line_cap = :round
  for (weakest, strongest, width, faintness) in weights {
    pen.begin_path()
    for segment in segments {
      if not weakest <= segment.strength <= strongest { continue }
      pen.move_to(camera.x(segment.from.x), camera.y(segment.from.y))
      pen.line_to(camera.x(segment.to.x), camera.y(segment.to.y))
    }

    pen.line_width = width * boldness
    pen.global_alpha = opacity * faintness
    pen.stroke()
  }

  pen.global_alpha = 1
}

// Mirrors a picture of the sky in the lake, in rippling strips.
pub fn paint_reflection(pen: CanvasRenderingContext2D, camera: Camera, sky: HTMLCanvasElement) {
  sharpness = F64(sky.width) / camera.width
  lake_top = camera.ground + 7.0
  strips = ((camera.height - lake_top) / 3.0).to_int_clamped(0, 100)
  for strip in 0..strips {
    share = F64(strip) / F64(strips)
    ripple = (F64(strip) * 2.4).sin() * (1.0 + 5.0 * share)
    source_top = (camera.ground - F64(strip + 1) * 6.0) * sharpness
    pen.global_alpha = 0.55 * (1.0 - share)
    pen.draw_image(
      sky,
      0,
      source_top,
      sky.width,
      6.0 * sharpness,
      ripple,
      lake_top + F64(strip) * 3.0,
      camera.width,
      2,
    )
  }

  pen.global_alpha = 1
}
