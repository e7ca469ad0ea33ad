// The world is a slice of sky, seen from the side. Places in it are whole centimeters, so that the
// rules about distance are exact. x counts from the middle, and y counts up from the ground.

pub const meter = 100
pub const half_width = 4_500 * meter
pub const cloud_base = 2_000 * meter
pub const ceiling = 2_400 * meter

pub type Across = Int where -half_width <= it <= half_width
pub type Height = Int where 0 <= it <= ceiling

// Where a listener can stand. Whole meters are finer than any screen, and fit in a link.
pub type Spot = Across where it % meter == 0

pub data Point { x: Across, y: Height }

// An offset or a place in meters, for shaping and drawing, where nothing has to be exact.
pub data Vector { x: F64 = 0.0, y: F64 = 0.0 }
pub Vector is vector

// The point in the world that is closest to this place, which may be outside it.
pub fn Point.nearest(place: Vector) -> Point {
  Point {
    x: (place.x * F64(meter)).round().to_int_clamped(-half_width, half_width),
    y: (place.y * F64(meter)).round().to_int_clamped(0, ceiling),
  }
}

// The same, on whole meters.
pub fn Point.nearest_meter(place: Vector) -> Point {
  claim result.is_on_meters()
  claim if place.y <= 0.0 { result.y == 0 }

  Point {
    x: place.x.round().to_int_clamped(-half_width / meter, half_width / meter) * meter,
    y: place.y.round().to_int_clamped(0, ceiling / meter) * meter,
  }
}

pub spec fn Point.is_on_meters(self) -> Bool { @x % 100 == 0 and @y % 100 == 0 }

pub fn Point.in_meters(self) -> Vector { Vector { x: meters(@x), y: meters(@y) } }

// The straight distance, rounded down to a whole centimeter.
pub fn Point.distance_to(self, other: Point) -> Int {
  spec squared = (@x - other.x) * (@x - other.x) + (@y - other.y) * (@y - other.y)
  claim result >= 0 and result * result <= squared < (result + 1) * (result + 1)
  claim (result == 0) == (self == other)

  (across, up) = (Int(@x) - other.x, Int(@y) - other.y)
  (across * across + up * up).isqrt()
}

pub fn meters(centimeters: Int) -> F64 { F64(centimeters) / F64(meter) }

pub fn Vector.length(self) -> F64 { (@x * @x + @y * @y).sqrt() }

// The same direction at another length. A vector of zero has no direction, and stays zero.
pub fn Vector.with_length(self, length: F64) -> Vector {
  if @length() == 0.0 { self } else { self * (length / @length()) }
}

// The vector turned by a right angle.
pub fn Vector.sideways(self) -> Vector { Vector { x: -@y, y: @x } }

expect Point { x: -300, y: 0 }.distance_to(Point { x: 0, y: 400 }) == 500
expect Point.nearest(Vector { x: 1.5, y: -20.0 }) == Point { x: 150, y: 0 }
expect Point.nearest(Vector { x: -1e9, y: 1e9 }) == Point { x: -half_width, y: ceiling }
