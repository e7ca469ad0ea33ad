// Paints the landscape, either by night or as it looks during a flash.
import browser
import ./camera { Camera }
import ./clouds { Color, Puff, rough_noise }
import ./world { Vector, meter }

pub data Lighting {
  sky: (Literal, Literal),
  cloud: (Color, Color),
  ridges: [Literal; 3],
  lake: (Literal, Literal),
}

pub const night = Lighting {
  sky: ("#090d1d", "#2b345b"),
  cloud: (
    Color { red: 8.0, green: 10.0, blue: 21.0 },
    Color { red: 43.0, green: 48.0, blue: 78.0 },
  ),
  ridges: ["#1a2140", "#131932", "#0d1225"],
  lake: ("#171d36", "#070912"),
}

pub const flash = Lighting {
  sky: ("#625ea8", "#55589b"),
  cloud: (
    Color { red: 44.0, green: 41.0, blue: 88.0 },
    Color { red: 222.0, green: 214.0, blue: 255.0 },
  ),
  ridges: ["#414680", "#2c3160", "#191c3c"],
  lake: ("#5a5ca0", "#14162e"),
}

const shore_color = "#05070e"

// This much of the clouds' picture is above 2,200 m.
const solid_rows = 60

pub fn paint(pen: CanvasRenderingContext2D, camera: Camera, puffs: [Puff], lighting: Lighting) {
  paint_band(pen, camera, camera.y(world.cloud_base), camera.ground, lighting.sky)
  paint_clouds(pen, camera, puffs, lighting)
  for row, color in lighting.ridges { paint_ridge(pen, camera, F64(row), color) }

  pen.save()
  pen.begin_path()
  pen.rect(0, camera.ground, camera.width, camera.height)
  pen.clip()
  paint_band(pen, camera, camera.ground, camera.height, lighting.lake)
  pen.restore()
  paint_shore(pen, camera)
}

// Fills the canvas with a blend that runs between two heights.
fn paint_band(
  pen: CanvasRenderingContext2D,
  camera: Camera,
  top: F64,
  bottom: F64,
  colors: (Literal, Literal),
) {
  blend = pen.create_linear_gradient(0, top, 0, bottom)
  blend.add_color_stop(0, colors.0)
  blend.add_color_stop(1, colors.1)
  pen.fill_style = blend
  pen.fill_rect(0, 0, camera.width, camera.height)
}

fn paint_clouds(pen: CanvasRenderingContext2D, camera: Camera, puffs: [Puff], lighting: Lighting) {
  picture = OffscreenCanvas(clouds.picture_width, clouds.picture_height)
  bytes = Uint8ClampedArray(clouds.pixels(puffs, lighting.cloud.0, lighting.cloud.1))
  picture_pen = picture.get_context("2d") else return
  picture_pen.put_image_data(ImageData(bytes, clouds.picture_width, clouds.picture_height), 0, 0)

  // The cloud's ragged base keeps its height, and its solid top stretches to fill any spare sky.
  (seam, bottom) = (camera.y(2_200 * meter).round(), camera.y(1_550 * meter))
  width = max(camera.width, bottom * 4.0)
  left = (camera.width - width) / 2.0
  (columns, ragged_rows) = (clouds.picture_width, clouds.picture_height - solid_rows)
  pen.draw_image(picture, 0, 0, columns, solid_rows, left, 0, width, seam)
  pen.draw_image(picture, 0, solid_rows, columns, ragged_rows, left, seam, width, bottom - seam)
}

// Row 0 is the farthest and the highest.
fn paint_ridge(pen: CanvasRenderingContext2D, camera: Camera, row: F64, color: Str) {
  paint_outline(pen, camera, color, camera.ground + 1.0, across => {
    ruggedness = rough_noise(Vector { x: across / (1_500.0 - 250.0 * row), y: 3.5 + 9.0 * row })
    ruggedness * ruggedness * (1_150.0 - 390.0 * row) + 30.0
  })
}

// A strip of dark land, with woods along parts of it.
fn paint_shore(pen: CanvasRenderingContext2D, camera: Camera) {
  paint_outline(pen, camera, shore_color, camera.ground + 7.0, across => {
    woods = (rough_noise(Vector { x: across / 600.0, y: 41.5 }) - 0.48) * 9.0
    treetops = rough_noise(Vector { x: across / 22.0, y: 17.5 })
    woods.clamp(0.0, 1.0) * treetops * 95.0
  })
}

// Fills below a skyline, which gives the height at each distance across, both in meters.
fn paint_outline(
  pen: CanvasRenderingContext2D,
  camera: Camera,
  color: Str,
  bottom: F64,
  skyline: fn(F64) -> F64,
) {
  pen.begin_path()
  pen.move_to(0, bottom)
  for x in 0..=camera.width.ceil().to_int_clamped(0, 10_000) {
    across = (F64(x) - camera.width / 2.0) / camera.scale
    pen.line_to(x, camera.ground - skyline(across) * camera.scale)
  }

  pen.line_to(camera.width + 1.0, bottom)
  pen.fill_style = color
  pen.fill()
}
