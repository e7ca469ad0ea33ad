// All that's needed to grow a storm again, and the code that holds it in a link.
import codec
import ./bolt { Bolt }
import ./storm { Storm }
import ./stroke { Stroke }
import ./world { Point, Spot, Vector, meter }

// A change to the way that bolts grow needs a new version, or old links would show other bolts.
const version = 1

pub data Sketch { stroke: Stroke, seed: u32, listener: Spot }

pub fn Sketch.storm(self) -> Storm { Storm(Bolt.grow(@stroke, @seed), @listener) }

pub fn Sketch.code(self) -> Text { codec.base64_url(@bytes()) }

// The version, the seed, and then the listener's place and each of the stroke's, in whole meters.
fn Sketch.bytes(self) -> List<u8> {
  claim result.size == 11 + 4 * @stroke.points.size and result.be32(1) == @seed
  claim holds_point(result, 5, Point { x: @listener, y: 0 })
  claim every i, point in @stroke.points { holds_point(result, 9 + 4 * i, point) }

  var bytes: List<u8> = [version]
  bytes.put_be32(@seed)
  put_point(edit bytes, Point { x: @listener, y: 0 })
  for done, point in @stroke.points {
    invariant every i in 0..done { holds_point(bytes, 9 + 4 * i, @stroke.points[i]) }

    put_point(edit bytes, point)
  }

  // Without this, a link that was cut short would open as another bolt.
  bytes.put_be16(u16.wrap(@stroke.points.size))
  bytes
}

fn put_point(edit bytes: List<u8>, point: Point) {
  bytes.put_be16(u16.wrap(point.x / meter))
  bytes.put_be16(u16.wrap(point.y / meter))
}

spec fn holds_point(bytes: [u8], at: Int, point: Point) -> Bool {
  bytes.be16(at) == u16.wrap(point.x / 100) and bytes.be16(at + 2) == u16.wrap(point.y / 100)
}

// The places are drawn afresh, so a link can hold nothing that a hand couldn't have drawn.
pub fn Sketch.from_code(code: Str) -> Sketch? {
  claim never panics
  claim if result is some(found) { found.stroke.is_long_enough() and found.code() == code }

  bytes = try codec.from_base64(code)
  seed = try bytes.be32(1)
  places = bytes[5..].chunks(4).filter_map(place_in)
  listener = Point.nearest_meter(try places.first()).x
  sketch = Sketch { stroke: try Stroke.through(places[1..]), seed, listener }
  if sketch.stroke.is_long_enough() and sketch.code() == code { sketch } else { none }
}

fn place_in(bytes: [u8]) -> Vector? {
  Vector { x: F64(i16.wrap(try bytes.be16(0))), y: F64(i16.wrap(try bytes.be16(2))) }
}

// A link never opens with another line, seed or place than the one that it was made from.
pub proof fn a_link_is_faithful(sent: Sketch, opened: Sketch) {
  require opened.code() == sent.code()
  claim opened.seed == sent.seed and opened.listener == sent.listener
  claim opened.stroke.points == sent.stroke.points
}
