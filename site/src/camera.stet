// Fits the world to the screen. Both directions have the same scale, so a distance that looks equal
// is equal.
import ./world { Point, Vector, half_width, meters }

// What always shows, in meters: above the ground, and to each side of the middle.
const sky = 2_560.0
pub const least_reach = 1_400.0

// Room in pixels for the listener's figure at each edge, and for the caption over the lake.
const margin = 20.0
const lake = 76.0

// Everything here is in pixels, and `scale` is the number of them in a meter.
pub data Camera { width: F64, height: F64, scale: F64, ground: F64 }

// `reach` is how many meters have to show on each side of the middle.
pub fn Camera.fit(width: F64, height: F64, reach: F64 = least_reach) -> Camera {
  half = max(width / 2.0 - margin, 1.0)
  scale = min(max(height - lake, 1.0) / sky, half / max(reach, least_reach))
  spare = height - lake - sky * scale
  Camera { width, height, scale, ground: height - lake - spare * 0.4 }
}

pub fn Camera.x(self, across: Int) -> F64 { @width / 2.0 + meters(across) * @scale }
pub fn Camera.y(self, height: Int) -> F64 { @ground - meters(height) * @scale }
pub fn Camera.pixel(self, point: Point) -> Vector { Vector { x: @x(point.x), y: @y(point.y) } }

// How many meters show on each side of the middle.
pub fn Camera.reach(self) -> F64 {
  min(max(@width / 2.0 - margin, 1.0) / @scale, meters(half_width))
}

// The place that's under a pixel, which may be off the sides of the screen.
pub fn Camera.place_under(self, pixel: Vector) -> Vector {
  Vector { x: (pixel.x - @width / 2.0) / @scale, y: (@ground - pixel.y) / @scale }
}

// The same, kept from going off them.
pub fn Camera.place_at(self, x: F64, y: F64) -> Vector {
  place = @place_under(Vector { x, y })
  Vector { x: place.x.clamp(-@reach(), @reach()), y: place.y }
}

test "a wide screen is filled by the sky's height" {
  camera = Camera.fit(1240.0, 588.0)
  expect camera.scale == 0.2 and camera.ground == 512.0 and camera.reach() == 3_000.0
  expect camera.pixel(Point { x: 100_000, y: 200_000 }) == Vector { x: 820.0, y: 112.0 }
  expect camera.place_at(820.0, 112.0) == Vector { x: 1_000.0, y: 2_000.0 }
  expect camera.place_at(-90.0, 512.0) == Vector { x: -3_000.0, y: 0.0 }
}

test "a narrow screen zooms out to show what it has to" {
  expect Camera.fit(320.0, 600.0).scale == 0.1
  expect Camera.fit(320.0, 600.0, reach: 2_800.0).scale == 0.05
}

test "a window of no size divides by no zero" {
  expect Camera.fit(0.0, 0.0).place_at(5.0, 5.0).y.is_finite()
}

test "all that has to show is on the screen" (width: u16, height: u16, point: Point) {
  (wide, tall) = (F64(width) + 100.0, F64(height) + 100.0)
  pixel = Camera.fit(wide, tall, reach: meters(point.x).abs()).pixel(point)
  expect 0.0 < pixel.x < wide and 0.0 < pixel.y < tall
}
