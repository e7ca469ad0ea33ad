// The line that someone draws, and how it's completed so that it runs from cloud to ground.
import ./world { Point, Vector, cloud_base, meter }

// A hand's smaller movements are left out, since the bolt gets its own jitter. Only a line's last
// step may be shorter, so that it ends just where the hand does.
pub const least_step = 40 * meter

// Anything shorter is a tap or a slip.
pub const least_length = 150 * meter

// This keeps the thunder quick to work out, and a link short enough to send.
pub const longest = 15_000 * meter

// How far inside the cloud a line is made to begin, if it was begun below it.
const root_depth = 120 * meter

pub type Stroke {
  pub readonly points: List<Point>,
  pub readonly length: Int = 0,
  is_out_of_ink: Bool = false,
}
  claim @points.size >= 1 and every point in @points { point.is_on_meters() }
  // A line is never longer than 15 km.
  claim @length == length_along(@points) and @length <= 15_000 * 100
  // Its points, but for the last, are 40 m or more apart, so a link has room to count them.
  claim every i in 1..@points.size - 1 { @points[i - 1].distance_to(@points[i]) >= 40 * 100 }
  claim 40 * 100 * (@points.size - 2) <= @length
  // It ends where it first lands, so only its two ends can be on the ground.
  claim every i in 1..@points.size - 1 { @points[i].y > 0 }
  // Running out of ink never leaves someone with a line that's too short to strike.
  claim if @is_out_of_ink { @length >= 150 * 100 }

// The claims give their limits in figures, so that a slip in a constant doesn't change them too.
pub spec fn length_along(points: [Point]) -> Int {
  claim if every i in 1..points.size { points[i - 1].distance_to(points[i]) >= 40 * 100 } {
    result >= 40 * 100 * (points.size - 1)
  }

  if points.size < 2 { return 0 }

  last = points.size - 1
  length_along(points[..last]) + points[last - 1].distance_to(points[last])
}

pub fn Stroke.new(start: Vector) -> Stroke {
  claim result.points == [Point.nearest_meter(start)] and result.has_ink()

  Stroke { points: [Point.nearest_meter(start)] }
}

// The stroke through each of these places, as a link or a shape gives them. A hand uses a `Pen`.
pub fn Stroke.through(places: [Vector]) -> Stroke? {
  var stroke = Stroke(try places.first())
  for place in places[1..] { stroke.extend(place) }

  stroke
}

pub fn Stroke.tip(self) -> Point { @points[@points.size - 1] }

pub fn Stroke.is_long_enough(self) -> Bool {
  claim result == (length_along(@points) >= 150 * 100)

  @length >= least_length
}

pub fn Stroke.has_ink(self) -> Bool { not @is_out_of_ink }

// Lightning stops where it meets the ground, though a line may be drawn upward from there. So it
// can't land until it has got a full step from its start.
pub fn Stroke.has_landed(self) -> Bool {
  claim result == (@tip().y == 0 and length_along(@points) >= 40 * 100)

  @tip().y == 0 and @length >= least_step
}

pub fn Stroke.is_open(self) -> Bool { @has_ink() and not @has_landed() }

// All of a line's points, but for a tip that's under 40 m from the one before.
spec fn settled(points: [Point]) -> [Point] {
  last = points.size - 1
  is_loose = last > 0 and points[last - 1].distance_to(points[last]) < 40 * 100
  if is_loose { points[..last] } else { points }
}

// Takes the line on to this place. A last step of under 40 m gives way to the new one.
pub fn Stroke.extend(edit self, place: Vector) {
  // The line takes every step that fits, until it lands or one doesn't fit.
  spec kept = settled(old @points)
  spec end = Point.nearest_meter(place)
  spec stride = kept[kept.size - 1].distance_to(end)
  spec fits = length_along(kept) + stride <= 15_000 * 100
  claim if old @is_open() and fits {
    @tip() == end and @points == if stride > 0 { kept + [end] } else { kept }
  } else {
    @points == old @points
  }

  claim @has_ink() == (old @has_ink() and (fits or old @has_landed()))

  if not @is_open() { return }

  var count = @points.size, length = @length
  if count > 1 and @points[count - 2].distance_to(@tip()) < least_step {
    length -= @points[count - 2].distance_to(@tip())
    count -= 1
  }

  point = Point.nearest_meter(place)
  step = @points[count - 1].distance_to(point)
  if step > longest - length {
    @is_out_of_ink = true
    return
  }

  @points.truncate(count)
  if step > 0 { @points.push(point) }
  @length = length + step
}

// The same line, with a straight step to it from another place.
pub fn Stroke.led_from(self, start: Vector) -> Stroke {
  claim result.points[0] == Point.nearest_meter(start)

  var line = Stroke(start)
  for i, point in @points {
    // A line that's begun on the ground hasn't landed there.
    if i > 0 or point.y > 0 { line.extend(point.in_meters()) }
  }

  line
}

// As much of the line as this ink draws. It may end partway through a step.
pub fn Stroke.cut_to(self, ink: Size) -> Stroke {
  claim result.length <= ink and result.points[0] == @points[0]
  claim if @length <= ink { result == self }

  if @length <= ink { return self }

  var kept = Stroke { points: [@points[0]] }
  for point in @points[1..] {
    var trial = kept
    trial.extend(point.in_meters())
    if trial.length <= ink {
      kept = trial
      continue
    }

    // An end is rounded to whole meters, so each is tried, from the farthest.
    (from, to) = (kept.tip().in_meters(), point.in_meters())
    for meters_along in reverse 0..kept.tip().distance_to(point) / meter {
      trial = kept
      trial.extend(from + (to - from).with_length(F64(meters_along)))
      if trial.length <= ink { return trial }
    }

    break
  }

  kept
}

pub fn Stroke.run_dry(edit self) {
  require @is_long_enough()

  @is_out_of_ink = true
}

// The stroke from its higher end to its lower, joined straight up to the cloud and straight down to
// the ground wherever it stops short.
pub fn Stroke.from_cloud_to_ground(self) -> List<Point> {
  claim result.size >= 2 and result[0].y >= 2_000 * 100 and result[result.size - 1].y == 0

  // All of the line is kept, and nothing is added but those two joins.
  spec drawn = if @points[0].y >= @points[@points.size - 1].y {
    @points
  } else {
    @points.reversed()
  }

  spec high = drawn[0]
  spec low = drawn[drawn.size - 1]
  spec above = if high.y < 2_000 * 100 { 1 } else { 0 }
  claim result.size == above + drawn.size + (if low.y > 0 { 1 } else { 0 })
  claim result[above..above + drawn.size] == drawn
  claim result[0].x == high.x and result[result.size - 1].x == low.x

  var path = if @points[0].y >= @tip().y { @points } else { @points.reversed() }
  (top, bottom) = (path[0], path[path.size - 1])
  if top.y < cloud_base {
    path.insert(0, Point { x: top.x, y: cloud_base + root_depth })
  }

  if bottom.y > 0 { path.push(Point { x: bottom.x, y: 0 }) }

  path
}
