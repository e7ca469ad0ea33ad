// Fits the world to the screen. Both directions have the same scale, so a distance that looks equal
// is equal.
import ./world { Point, Vector, half_width, meters }

// What always shows, in meters: above the ground, and to each side of the middle.
const sky = 2_560.0
pub const least_extent = 1_400.0

// Room in pixels for the listener's figure at each edge, and for the caption over the lake.
const margin = 20.0
const lake = 76.0

// Everything here is in pixels, and `scale` is the number of them in a meter.
pub data Camera { width: F64, height: F64, scale: F64, ground: F64 }

// `extent` is how many meters have to show on each side of the middle.
pub fn Camera.fit(width: F64, height: F64, extent: F64 = least_extent) -> Camera {
  half = max(width / 2.0 - margin, 1.0)
  scale = min(max(height - lake, 1.0) / sky, half / max(extent, least_extent))
  spare = height - lake - sky * scale
  Camera { width, height, scale, ground: height - lake - spare * 0.4 }
}

pub fn Camera.x(self, across: Int) -> F64 { @width / 2.0 + meters(across) * @scale }
pub fn Camera.y(self, height: Int) -> F64 { @ground - meters(height) * @scale }
pub fn Camera.pixel(self, point: Point) -> Vector { Vector { x: @x(point.x), y: @y(point.y) } }

// How many meters it is from the middle to each edge of the picture, which is inside the margin.
pub fn Camera.edge(self) -> F64 {
  min(max(@width / 2.0 - margin, 1.0) / @scale, meters(half_width))
}

// The place that's under a pixel, which may be past the picture's edge.
pub fn Camera.place_under(self, pixel: Vector) -> Vector {
  Vector { x: (pixel.x - @width / 2.0) / @scale, y: (@ground - pixel.y) / @scale }
}

// So many meters from the middle, or the picture's edge if that's nearer.
pub fn Camera.within_edges(self, across: F64) -> F64 { across.clamp(-@edge(), @edge()) }

test "a wide screen is filled by the sky's height" {
  camera = Camera.fit(1240.0, 588.0)
  expect camera.scale == 0.2 and camera.ground == 512.0 and camera.edge() == 3_000.0
  expect camera.pixel(Point { x: 100_000, y: 200_000 }) == Vector { x: 820.0, y: 112.0 }
  expect camera.place_under(Vector { x: 820.0, y: 112.0 }) == Vector { x: 1_000.0, y: 2_000.0 }
  expect camera.place_under(Vector { x: -90.0, y: 512.0 }) == Vector { x: -3_550.0, y: 0.0 }
  expect camera.within_edges(1_000.0) == 1_000.0 and camera.within_edges(-3_550.0) == -3_000.0
}

test "a narrow screen zooms out to show what it has to" {
  expect Camera.fit(320.0, 600.0).scale == 0.1
  expect Camera.fit(320.0, 600.0, extent: 2_800.0).scale == 0.05
}

test "a window of no size divides by no zero" {
  expect Camera.fit(0.0, 0.0).place_under(Vector { x: 5.0, y: 5.0 }).y.is_finite()
}

test "all that has to show is on the screen" (width: u16, height: u16, point: Point) {
  (wide, tall) = (F64(width) + 100.0, F64(height) + 100.0)
  pixel = Camera.fit(wide, tall, extent: meters(point.x).abs()).pixel(point)
  expect 0.0 < pixel.x < wide and 0.0 < pixel.y < tall
}
