// Writes a link. The claims give each field's place in figures, so that they don't depend on the
// constants.
part of link

pub fn code_for(sketch: Sketch) -> Text { codec.base64_url(bytes_of(sketch)) }

fn bytes_of(sketch: Sketch) -> List<u8> {
  if sketch.has_forks and sketch.branches.is_empty() { return plain_bytes(sketch) }

  version = if sketch.has_forks { version_with_branches } else { version_without_forks }
  var bytes: List<u8> = [u8(version)]
  bytes.put_be16(u16.wrap(sketch.stroke.points.size))
  bytes.put_be16(u16.wrap(sketch.branches.size))
  bytes + plain_bytes(sketch) + sketch.branches.flat_map(branch_bytes)
}

fn plain_bytes(sketch: Sketch) -> List<u8> {
  claim result[0] == plain_version
  claim result.size == 11 + 4 * sketch.stroke.points.size and result.be32(1) == sketch.seed
  claim holds_point(result, 5, Point { x: sketch.listener, y: 0 })
  claim every i, point in sketch.stroke.points { holds_point(result, 9 + 4 * i, point) }

  var bytes: List<u8> = [plain_version]
  bytes.put_be32(sketch.seed)
  put_point(edit bytes, Point { x: sketch.listener, y: 0 })
  put_line(edit bytes, sketch.stroke.points)
  bytes.put_be16(u16.wrap(sketch.stroke.points.size))
  bytes
}

fn branch_bytes(branch: Branch) -> List<u8> {
  claim never panics
  claim terminates
  claim result.size == 27 + 4 * branch.line.points.size
  claim result.be32(0) == u32.wrap(branch.parent.from.x)
    and result.be32(4) == u32.wrap(branch.parent.from.y)
  claim result.be32(8) == u32.wrap(branch.parent.to.x)
    and result.be32(12) == u32.wrap(branch.parent.to.y)
  claim result[16] == branch.parent.strength and result.be32(17) == u32.wrap(branch.parent.depth)
  claim result.be32(21) == branch.seed and result.be16(25) == u16.wrap(branch.line.points.size)
  claim every i, point in branch.line.points { holds_point(result, 27 + 4 * i, point) }

  var bytes = List<u8>()
  put_exact_point(edit bytes, branch.parent.from)
  put_exact_point(edit bytes, branch.parent.to)
  bytes.push(u8(branch.parent.strength))
  bytes.put_be32(u32(branch.parent.depth))
  bytes.put_be32(branch.seed)
  bytes.put_be16(u16.wrap(branch.line.points.size))
  put_line(edit bytes, branch.line.points)
  bytes
}

fn put_line(edit bytes: List<u8>, points: [Point]) {
  spec start = (old bytes).size
  claim bytes.size == start + 4 * points.size and bytes[..start] == old bytes
  claim every i, point in points { holds_point(bytes, start + 4 * i, point) }

  for point in points { put_point(edit bytes, point) }
}

fn put_point(edit bytes: List<u8>, point: Point) {
  bytes.put_be16(u16.wrap(point.x / meter))
  bytes.put_be16(u16.wrap(point.y / meter))
}

fn put_exact_point(edit bytes: List<u8>, point: Point) {
  bytes.put_be32(u32.wrap(point.x))
  bytes.put_be32(u32.wrap(point.y))
}

spec fn holds_point(bytes: [u8], at: Int, point: Point) -> Bool {
  bytes.be16(at) == u16.wrap(point.x / 100) and bytes.be16(at + 2) == u16.wrap(point.y / 100)
}
