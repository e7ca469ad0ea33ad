// All that's needed to grow a storm again, and the code that holds it in a link.
import codec
import ./bolt { Bolt, all_hang, stems_for }
import ./branch { Branch, start_on }
import ./segment { Segment, Strength }
import ./storm { Storm }
import ./stroke { Stroke, least_length, length_along, longest }
import ./world { Across, Height, Point, Spot, Vector, meter }

// A change to the way that bolts grow needs a new version, or old links would show other bolts.
const version = 1
const version_with_branches = 2
const version_without_forks = 3

// In bytes: what comes before the trunk in those last two, and before each branch's line.
const header_size = 5
const branch_header_size = 27

pub data Sketch {
  stroke: Stroke,
  seed: u32,
  listener: Spot,
  branches: List<Branch> = [],
  has_forks: Bool = true,
}

// The bolt that's seen and heard.
pub fn Sketch.bolt(self) -> Bolt {
  spec whole = Bolt.grow(@stroke, @seed)
  claim result.trunk() == whole.trunk() and result.branches == @branches
  claim result.grown() == @grown_from(whole)

  forked = Bolt.grow(@stroke, @seed).with_branches(@branches)
  if @has_forks { forked } else { forked.without_forks() }
}

// The trunk, and then all of the forks or just the stems.
pub spec fn Sketch.grown_from(self, whole: Bolt) -> [Segment] {
  if @has_forks { return whole.grown() }

  whole.trunk() + stems_for(whole.trunk(), whole.forks(), @branches)
}

pub fn Sketch.storm(self) -> Storm { Storm(@bolt(), @listener) }

pub spec fn Sketch.ink_used(self) -> Int {
  length_along(@stroke.points) + @branches.sum(branch => length_along(branch.line.points))
}

pub fn Sketch.ink_left(self) -> Int {
  claim result == 15_000 * 100 - @ink_used()

  longest - @stroke.length - @branches.sum(branch => branch.line.length)
}

pub fn Sketch.has_ink_for_branch(self) -> Bool {
  claim result == (@ink_used() + 150 * 100 <= 15_000 * 100)

  @ink_left() >= least_length
}

pub fn Sketch.code(self) -> Text { codec.base64_url(@bytes()) }

// A bolt with its forks and no branches has the link that it always had. Otherwise the counts come
// first, so that no part of a link is a link.
fn Sketch.bytes(self) -> List<u8> {
  if @has_forks and @branches.is_empty() { return @trunk_bytes() }

  var bytes: List<u8> = [if @has_forks { version_with_branches } else { version_without_forks }]
  bytes.put_be16(u16.wrap(@stroke.points.size))
  bytes.put_be16(u16.wrap(@branches.size))
  bytes + @trunk_bytes() + @branches.flat_map(branch_bytes)
}

// The version, the seed, and then the listener's place and each of the stroke's, in whole meters.
fn Sketch.trunk_bytes(self) -> List<u8> {
  claim result[0] == version
  claim result.size == 11 + 4 * @stroke.points.size and result.be32(1) == @seed
  claim holds_point(result, 5, Point { x: @listener, y: 0 })
  claim every i, point in @stroke.points { holds_point(result, 9 + 4 * i, point) }

  var bytes: List<u8> = [version]
  bytes.put_be32(@seed)
  put_point(edit bytes, Point { x: @listener, y: 0 })
  put_line(edit bytes, @stroke.points)

  // Without this, a link that was cut short would open as another bolt.
  bytes.put_be16(u16.wrap(@stroke.points.size))
  bytes
}

// The segment that it hangs from, in centimeters, then its seed, and then its line.
fn branch_bytes(branch: Branch) -> List<u8> {
  claim never panics
  claim terminates
  claim result.size == 27 + 4 * branch.line.points.size
  claim result.be32(0) == u32.wrap(branch.parent.from.x)
    and result.be32(4) == u32.wrap(branch.parent.from.y)
  claim result.be32(8) == u32.wrap(branch.parent.to.x)
    and result.be32(12) == u32.wrap(branch.parent.to.y)
  claim result[16] == branch.parent.strength and result.be32(17) == u32.wrap(branch.parent.depth)
  claim result.be32(21) == branch.seed and result.be16(25) == u16.wrap(branch.line.points.size)
  claim every i, point in branch.line.points { holds_point(result, 27 + 4 * i, point) }

  var bytes = List<u8>()
  put_exact_point(edit bytes, branch.parent.from)
  put_exact_point(edit bytes, branch.parent.to)
  bytes.push(u8(branch.parent.strength))
  bytes.put_be32(u32(branch.parent.depth))
  bytes.put_be32(branch.seed)
  bytes.put_be16(u16.wrap(branch.line.points.size))
  put_line(edit bytes, branch.line.points)
  bytes
}

fn put_line(edit bytes: List<u8>, points: [Point]) {
  require bytes.size <= 100 and points.size <= 1_000
  spec start = (old bytes).size
  claim bytes.size == start + 4 * points.size and bytes[..start] == old bytes
  claim every i, point in points { holds_point(bytes, start + 4 * i, point) }

  for point in points { put_point(edit bytes, point) }
}

fn put_point(edit bytes: List<u8>, point: Point) {
  bytes.put_be16(u16.wrap(point.x / meter))
  bytes.put_be16(u16.wrap(point.y / meter))
}

fn put_exact_point(edit bytes: List<u8>, point: Point) {
  bytes.put_be32(u32.wrap(point.x))
  bytes.put_be32(u32.wrap(point.y))
}

spec fn holds_point(bytes: [u8], at: Int, point: Point) -> Bool {
  bytes.be16(at) == u16.wrap(point.x / 100) and bytes.be16(at + 2) == u16.wrap(point.y / 100)
}

// The places are drawn afresh, so a link can hold nothing that a hand couldn't have drawn.
pub fn Sketch.from_code(code: Str) -> Sketch? {
  claim never panics
  claim if result is some(found) { found.stroke.is_long_enough() and found.code() == code }

  // It has no more than 15 km of ink, and no branch that hangs from nothing.
  claim if result is some(found) {
    found.ink_used() <= 15_000 * 100
      and all_hang(Bolt.grow(found.stroke, found.seed).grown(), found.branches)
  }

  bytes = try codec.from_base64(code)
  sketch = try if bytes.first() == version { read_trunk(bytes) } else { read_with_branches(bytes) }
  if not sketch.stroke.is_long_enough() or sketch.code() != code { return none }
  if Bolt.grow(sketch.stroke, sketch.seed).can_hold(sketch.branches) { sketch } else { none }
}

fn read_trunk(bytes: [u8]) -> Sketch? {
  seed = try bytes.be32(1)
  places = bytes[5..].chunks(4).filter_map(place_in)
  listener = Point.nearest_meter(try places.first()).x
  Sketch { stroke: try Stroke.through(places[1..]), seed, listener }
}

// It gives up as soon as the ink is gone, so that a huge link costs no more than a good one.
fn read_with_branches(bytes: [u8]) -> Sketch? {
  claim if result is some(found) { found.ink_used() <= 15_000 * 100 }

  var at = header_size + 11 + 4 * Int(try bytes.be16(1))
  if at > bytes.size { return none }

  var sketch = try read_trunk(bytes[header_size..at])
  sketch.has_forks = bytes[0] != version_without_forks
  var ink = longest - sketch.stroke.length
  while at < bytes.size {
    end = at + branch_header_size + 4 * Int(try bytes.be16(at + branch_header_size - 2))
    if end > bytes.size { return none }

    branch = try read_branch(bytes[at..end])
    if branch.line.length > ink { return none }

    ink -= branch.line.length
    sketch.branches.push(branch)
    at = end
  }

  sketch
}

fn read_branch(bytes: [u8]) -> Branch? {
  require bytes.size >= branch_header_size

  parent = Segment {
    from: try exact_point_in(bytes),
    to: try exact_point_in(bytes[8..]),
    strength: try Strength.of(bytes[16]),
    depth: try bytes.be32(17),
  }

  line = try Stroke.through(bytes[branch_header_size..].chunks(4).filter_map(place_in))
  if not line.is_long_enough() or line.points[0] != start_on(parent) { return none }

  Branch(parent, line, try bytes.be32(21))
}

fn exact_point_in(bytes: [u8]) -> Point? {
  Point { x: try Across.of(i32.wrap(try bytes.be32(0))), y: try Height.of(try bytes.be32(4)) }
}

fn place_in(bytes: [u8]) -> Vector? {
  Vector { x: F64(i16.wrap(try bytes.be16(0))), y: F64(i16.wrap(try bytes.be16(2))) }
}

// A link never opens with another line, seed, place or branch than the one that it was made from,
// or with its forks the other way.
pub proof fn a_link_is_faithful(sent: Sketch, opened: Sketch) {
  require opened.code() == sent.code()
  claim opened.seed == sent.seed and opened.listener == sent.listener
  claim opened.stroke.points == sent.stroke.points
  claim are_alike(opened.branches, sent.branches) and opened.has_forks == sent.has_forks

  if not sent.has_forks or not sent.branches.is_empty() {
    // The header says where the trunk ends, and so where the branches begin.
    prove opened.stroke.points.size == sent.stroke.points.size
    branches_are_faithful(opened.branches, sent.branches)
  }

  trunk_is_faithful(sent, opened)
}

// Each hangs from the same place as its like, takes the same ink, and has the same segments.
spec fn are_alike(a: [Branch], b: [Branch]) -> Bool {
  a.size == b.size and every i in 0..a.size {
    a[i].parent == b[i].parent
      and a[i].line.points == b[i].line.points
      and a[i].segments == b[i].segments
  }
}

proof fn trunk_is_faithful(sent: Sketch, opened: Sketch) {
  require opened.trunk_bytes() == sent.trunk_bytes()
  claim opened.seed == sent.seed and opened.listener == sent.listener
  claim opened.stroke.points == sent.stroke.points
}

proof fn branch_is_faithful(a: Branch, b: Branch) {
  require branch_bytes(a) == branch_bytes(b)
  claim a.parent == b.parent and a.seed == b.seed and a.line.points == b.line.points
}

proof fn branches_are_faithful(a: [Branch], b: [Branch]) {
  require a.flat_map(branch_bytes) == b.flat_map(branch_bytes)
  claim are_alike(a, b)

  if a.size > 0 {
    prove a.flat_map(branch_bytes) == branch_bytes(a[0]) + a[1..].flat_map(branch_bytes)
  }

  if b.size > 0 {
    prove b.flat_map(branch_bytes) == branch_bytes(b[0]) + b[1..].flat_map(branch_bytes)
  }

  if a.size > 0 and b.size > 0 {
    branch_is_faithful(a[0], b[0])
    branches_are_faithful(a[1..], b[1..])
  }
}
