// The line that someone draws, and how it's completed so that it runs from cloud to ground.
import ./world { Point, Vector, cloud_base, meter }

// A hand's smaller movements are left out, since the bolt gets its own jitter.
const least_step = 40 * meter

// Anything shorter is a tap or a slip.
const least_length = 150 * meter

// This keeps the thunder quick to work out, and a link short enough to send.
pub const longest = 15_000 * meter

// How far inside the cloud a line is made to begin, if it was begun below it.
const root_depth = 120 * meter

pub type Stroke { pub readonly points: List<Point>, length: Int = 0, is_out_of_ink: Bool = false }
  claim @points.size >= 1

pub fn Stroke.new(start: Vector) -> Stroke { Stroke { points: [on_whole_meters(start)] } }

// The stroke of a hand that passes through each of these places.
pub fn Stroke.through(places: [Vector]) -> Stroke? {
  var stroke = Stroke(try places.first())
  for place in places[1..] { stroke.extend(place) }

  stroke
}

// Whole meters are finer than any screen, and fit in a link.
fn on_whole_meters(place: Vector) -> Point {
  Point.nearest(Vector { x: place.x.round(), y: place.y.round() })
}

pub fn Stroke.tip(self) -> Point { @points[@points.size - 1] }

pub fn Stroke.is_long_enough(self) -> Bool { @length >= least_length }

pub fn Stroke.has_ink(self) -> Bool { not @is_out_of_ink }

// Lightning stops where it meets the ground, though a line may be drawn upward from there.
fn Stroke.has_landed(self) -> Bool { @points.size > 1 and @tip().y == 0 }

pub fn Stroke.extend(edit self, place: Vector) {
  if @is_out_of_ink or @has_landed() { return }

  point = on_whole_meters(place)
  step = @tip().distance_to(point)
  if step < least_step { return }
  if step > longest - @length {
    @is_out_of_ink = true
    return
  }

  @points.push(point)
  @length += step
}

// The stroke from its higher end to its lower, joined straight up to the cloud and straight down to
// the ground wherever it stops short.
pub fn Stroke.from_cloud_to_ground(self) -> List<Point> {
  claim result.size >= 2 and result[0].y >= cloud_base and result[result.size - 1].y == 0

  var path = if @points[0].y >= @tip().y { @points } else { @points.reversed() }
  (top, bottom) = (path[0], path[path.size - 1])
  if top.y < cloud_base {
    path.insert(0, Point { x: top.x, y: cloud_base + root_depth })
  }

  if bottom.y > 0 { path.push(Point { x: bottom.x, y: 0 }) }

  path
}
