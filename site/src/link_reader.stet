// Reads a link, which may have come from anywhere.
part of link

// Each line is drawn afresh from its places, and the link only opens if that sketch would be
// written just as it came. So its lines keep a stroke's rules. Its branches needn't get 100 m from
// where they hang, as a new one has to, since links with small loops were sent before that rule.
pub fn sketch_in(code: Str) -> Sketch? {
  claim never panics
  claim if result is some(found) { found.stroke.is_long_enough() and code_for(found) == code }

  // It has no more than 15 km of ink, and no branch that hangs from nothing.
  claim if result is some(found) {
    found.ink_used() <= 15_000 * 100
      and all_hang(Bolt.grow(found.stroke, found.seed).grown(), found.branches)
  }

  bytes = try codec.from_base64(code)
  sketch = try if bytes.first() == plain_version { read_plain(bytes) } else { read_extended(bytes) }
  if not sketch.stroke.is_long_enough() or code_for(sketch) != code { return none }
  if Bolt.grow(sketch.stroke, sketch.seed).can_hold(sketch.branches) { sketch } else { none }
}

fn read_plain(bytes: [u8]) -> Sketch? {
  seed = try bytes.be32(seed_at)
  places = places_in(bytes[listener_at..])
  listener = Point.nearest_meter(try places.first()).x
  Sketch { stroke: try Stroke.through(places[1..]), seed, listener }
}

// It gives up as soon as the ink is gone, so that a huge link costs no more than a good one.
fn read_extended(bytes: [u8]) -> Sketch? {
  claim if result is some(found) { found.ink_used() <= 15_000 * 100 }

  var at =
    plain_link_at + plain_size_without_line + point_size * Int(try bytes.be16(trunk_count_at))
  if at > bytes.size { return none }

  var sketch = try read_plain(bytes[plain_link_at..at])
  sketch.has_forks = bytes[0] != version_without_forks
  var ink = longest - sketch.stroke.length
  while at < bytes.size {
    end = at + branch_line_at + point_size * Int(try bytes.be16(at + branch_count_at))
    if end > bytes.size { return none }

    branch = try read_branch(bytes[at..end])
    if branch.line.length > ink { return none }

    ink -= branch.line.length
    sketch.branches.push(branch)
    at = end
  }

  sketch
}

fn read_branch(bytes: [u8]) -> Branch? {
  require bytes.size >= branch_line_at

  parent = Segment {
    from: try exact_point_in(bytes[parent_from_at..]),
    to: try exact_point_in(bytes[parent_to_at..]),
    strength: try Strength.of(bytes[parent_strength_at]),
    depth: try bytes.be32(parent_depth_at),
  }

  line = try Stroke.through(places_in(bytes[branch_line_at..]))
  if not line.is_long_enough() or line.points[0] != start_on(parent) { return none }

  Branch(parent, line, try bytes.be32(branch_seed_at))
}

fn exact_point_in(bytes: [u8]) -> Point? {
  Point { x: try Across.of(i32.wrap(try bytes.be32(0))), y: try Height.of(try bytes.be32(4)) }
}

// Bytes that are left over make no place, so a plain link's count isn't taken for one.
fn places_in(bytes: [u8]) -> List<Vector> { bytes.chunks(point_size).filter_map(place_in) }

fn place_in(bytes: [u8]) -> Vector? {
  Vector { x: F64(i16.wrap(try bytes.be16(0))), y: F64(i16.wrap(try bytes.be16(2))) }
}
