// A bolt, a listener, and the moment when each segment's sound reaches them.
import ./bolt { Bolt }
import ./segment { Segment }
import ./world { Across, Point, meter }

// In centimeters a second.
pub const speed_of_sound = 343 * meter

// Time is counted in samples of sound, from the flash. This many make a second.
pub const sample_rate = 16_000

// The sound is measured, and the timeline is counted, a tenth of a second at a time.
pub const tenth_length = sample_rate / 10

// A strike is close when its trunk or a branch comes this near.
const close_range = 150 * meter

// `distance` is in centimeters, and `delay` is in samples.
pub data Arrival { segment: Segment, distance: Size, delay: Size }

// The listener stands on the ground, so their place is just a distance across.
pub type Storm {
  pub readonly bolt: Bolt,
  pub readonly listener: Across,
  pub readonly arrivals: List<Arrival>,
}
  // Every segment is heard exactly once, and nothing else is.
  claim is_permutation(@arrivals.map(arrival => arrival.segment), @bolt.segments)
  // Each is delayed by its distance.
  claim every arrival in @arrivals {
    arrival.distance == true_distance(@listener, arrival.segment) and is_on_time(arrival)
  }
  // They're in order, so the first to be heard is the nearest.
  claim @arrivals.size >= 1
  claim every later in 0..@arrivals.size {
    every earlier in 0..later { @arrivals[earlier].distance <= @arrivals[later].distance }
  }

// Sound at 343 meters a second covers the distance during the sample at which it's heard.
pub spec fn is_on_time(arrival: Arrival) -> Bool {
  arrival.delay * 34_300 <= arrival.distance * 16_000 < (arrival.delay + 1) * 34_300
}

// From the listener's feet to the segment's middle, rounded down. It calls none of the code that
// measures this, so a slip there can't change the claims too.
pub spec fn true_distance(listener: Across, segment: Segment) -> Int {
  across = (segment.from.x + segment.to.x) / 2 - listener
  up = (segment.from.y + segment.to.y) / 2
  (across * across + up * up).isqrt()
}

fn distance_from(listener: Across, segment: Segment) -> Int {
  claim result == true_distance(listener, segment)

  segment.middle().distance_to(Point { x: listener, y: 0 })
}

pub fn Storm.new(bolt: Bolt, listener: Across) -> Storm {
  claim identical(result.bolt, bolt) and result.listener == listener

  Storm { bolt, listener, arrivals: arrivals_at(listener, bolt.segments) }
}

pub fn Storm.move_listener(edit self, to: Across) {
  claim @listener == to and identical(@bolt, old @bolt)

  // Where the listener stood before leaves no trace.
  claim identical(self, Storm(@bolt, to))

  @listener = to
  @arrivals = arrivals_at(to, @bolt.segments)
}

fn arrivals_at(listener: Across, segments: [Segment]) -> List<Arrival> {
  claim is_permutation(result.map(arrival => arrival.segment), segments)

  var arrivals = segments.map(segment => arrival_at(listener, segment))
  spec unsorted = arrivals
  arrivals.sort_by(arrival => arrival.distance)

  prove unsorted.map(arrival => arrival.segment) == segments
  arrivals
}

fn arrival_at(listener: Across, segment: Segment) -> Arrival {
  distance = distance_from(listener, segment)
  Arrival { segment, distance, delay: distance * sample_rate / speed_of_sound }
}

pub fn Storm.ear(self) -> Point { Point { x: @listener, y: 0 } }

// How far any of the bolt, or the listener, is from the middle of the world.
pub fn Storm.extent(self) -> Int {
  claim @listener.abs() <= result
  claim every segment in @bolt.segments { max(segment.from.x.abs(), segment.to.x.abs()) <= result }

  // It's no more than that, so the picture is never smaller than it has to be.
  claim result == @listener.abs()
    or any segment in @bolt.segments { max(segment.from.x.abs(), segment.to.x.abs()) == result }

  var extent = Int(@listener).abs()
  for segment in @bolt.segments {
    extent = max(extent, max(Int(segment.from.x).abs(), Int(segment.to.x).abs()))
  }

  extent
}

pub fn Storm.first(self) -> Arrival {
  // No segment of the bolt is nearer, and none is heard sooner.
  claim every segment in @bolt.segments { result.distance <= true_distance(@listener, segment) }
  claim every arrival in @arrivals { result.delay <= arrival.delay }
  claim @arrivals.has(result)

  @arrivals[0]
}

pub fn Storm.last(self) -> Arrival {
  claim every arrival in @arrivals { arrival.delay <= result.delay }
  claim @arrivals.has(result)

  @arrivals[@arrivals.size - 1]
}

// The nearest segment of the trunk or of a branch. A fork may be heard before it.
pub fn Storm.first_drawn(self) -> Arrival {
  claim every segment in @bolt.drawn() { result.distance <= true_distance(@listener, segment) }
  claim any segment in @bolt.drawn() { result.distance == true_distance(@listener, segment) }
  claim is_on_time(result)

  nearest = @bolt.drawn().min_by(segment => distance_from(@listener, segment))
  arrival_at(@listener, nearest else panic("a bolt has a trunk"))
}

pub fn Storm.is_close(self) -> Bool {
  claim result == any segment in @bolt.drawn() { true_distance(@listener, segment) <= 150 * 100 }

  @first_drawn().distance <= close_range
}

// The arrivals from the sample `from` up to, but not including, the sample `to`.
pub fn Storm.arriving(self, from: Int, to: Int) -> [Arrival] {
  claim every arrival in result { from <= arrival.delay < to and @arrivals.has(arrival) }
  claim every arrival in @arrivals {
    if from <= arrival.delay < to { result.has(arrival) }
  }

  claim result == @arrivals.filter(arrival => from <= arrival.delay < to)

  start = @arrivals.partition_point(arrival => arrival.delay < from)
  later = @arrivals[start..]
  count = later.partition_point(arrival => arrival.delay < to)

  proof filter_is_run(@arrivals, start, start + count, arrival => from <= arrival.delay < to)
  later[..count]
}

proof fn filter_is_run(arrivals: [Arrival], start: Int, end: Int, is_kept: fn(Arrival) -> Bool) {
  require 0 <= start <= end <= arrivals.size
  require every i, arrival in arrivals { is_kept(arrival) == (start <= i < end) }
  claim arrivals.filter(is_kept) == arrivals[start..end]

  // Nothing before the run is kept, all of the run is, and nothing after it is.
  filter_none(arrivals[..start], is_kept)
  filter_all(arrivals[start..end], is_kept)
  filter_none(arrivals[end..], is_kept)
}

pub fn seconds(samples: Int) -> F64 { F64(samples) / F64(sample_rate) }
