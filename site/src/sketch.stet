// All that's needed to grow a storm again, and the code that holds it in a link.
import codec
import ./bolt { Bolt }
import ./storm { Storm }
import ./stroke { Stroke }
import ./world { Across, Point, Vector, meter }

// A change to the way that bolts grow needs a new version, or old links would show other bolts.
const version = 1

pub data Sketch { stroke: Stroke, seed: u32, listener: Across }

pub fn Sketch.storm(self) -> Storm { Storm(Bolt.grow(@stroke, @seed), @listener) }

// How far the stroke or the listener is from the middle of the world, at most.
pub fn Sketch.reach(self) -> Int {
  max(@stroke.points.map(point => Int(point.x).abs()).max() else 0, Int(@listener).abs())
}

// The version, the seed, and then the listener's place and each of the stroke's, in whole meters.
pub fn Sketch.code(self) -> Text {
  var bytes: List<u8> = [version]
  bytes.put_be32(@seed)
  for point in [Point { x: @listener, y: 0 }] + @stroke.points {
    bytes.put_be16(u16.wrap(point.x / meter))
    bytes.put_be16(u16.wrap(point.y / meter))
  }

  // Without this, a link that was cut short would open as another bolt.
  bytes.put_be16(u16.wrap(@stroke.points.size))
  codec.base64_url(bytes)
}

// The places are drawn afresh, so a link can hold nothing that a hand couldn't have drawn.
pub fn Sketch.from_code(code: Str) -> Sketch? {
  bytes = try codec.from_base64(code)
  seed = try bytes.be32(1)
  places = bytes[5..].chunks(4).filter_map(place_in)
  listener = Point.nearest(try places.first()).x
  sketch = Sketch { stroke: try Stroke.through(places[1..]), seed, listener }
  if sketch.stroke.is_long_enough() and sketch.code() == code { sketch } else { none }
}

fn place_in(bytes: [u8]) -> Vector? {
  Vector { x: F64(i16.wrap(try bytes.be16(0))), y: F64(i16.wrap(try bytes.be16(2))) }
}
