import ./samples {
  Position, branch_of, fork_line, loose_segments, scribble, stroke_of, three_lines,
}
import ./visitor { opening_with }

fn example() -> Sketch {
  Sketch { stroke: stroke_of([(-300, 2100), (500, 900), (450, 0)]), seed: 7, listener: -120_000 }
}

test "a code gives back its storm" (
  start: Position,
  rest: List<Position>,
  seed: u32,
  at: Position,
) {
  listener = Point.nearest(samples.place(at.x, 0)).x
  sketch = Sketch { stroke: scribble(start, rest), seed, listener, has_forks: each(true, false) }
  read = sketch_in(code_for(sketch))
  expect (read is not none) == sketch.stroke.is_long_enough()
  if read is some(found) { expect found.storm() == sketch.storm() }
}

test "a code that's cut short anywhere is refused" {
  code = code_for(example())
  expect sketch_in(code) == example()
  expect every size in 0..code.size { sketch_in(code.first_bytes(size)) is none }
}

test "any bytes are either refused or grow a bolt" (bytes: List<u8>) {
  if sketch_in(codec.base64_url([plain_version] + bytes)) is some(sketch) { _ = sketch.storm() }
}

// Random bytes are nearly always refused for their size, so these have the right shape.
test "a made-up plain link only opens if a hand could have drawn its line" (
  places: List<Position>,
  seed: u32,
) {
  var bytes: List<u8> = [plain_version]
  bytes.put_be32(seed)
  for position in [Position { x: 0, y: 0 }] + places {
    bytes.put_be16(u16.wrap(position.x))
    bytes.put_be16(u16.wrap(position.y))
  }

  bytes.put_be16(u16(places.size))
  drawn = Stroke.through(places.map(position => samples.place(position.x, position.y)))
  is_drawable = drawn is some(line)
    and line.is_long_enough()
    and line.points.map(point => Position { x: point.x / 100, y: point.y / 100 }) == places

  read = sketch_in(codec.base64_url(bytes))
  expect (read is not none) == is_drawable
  if read is some(sketch) {
    expect sketch.stroke == drawn and sketch.storm().arrivals.size > 200
  }
}

test "a link that has been sent goes on giving the same bolt" {
  sketch = sketch_in("AQAAAAf7UAAA_tQINAH0A4QBwgAAAAM") else panic("the code was refused")
  expect sketch == example()
  expect (sketch.storm().bolt.segments.size, sketch.storm().first().distance) == (2_139, 135556)
}

// It hangs from any segment that's there by then.
data Offshoot { parent: u16, places: List<Position>, seed: u32 }

test "a code gives back every branch, unless there's too much ink" (offshoots: List<Offshoot>) {
  set_time_limit(120s)
  var sketch = example()
  for offshoot in offshoots[..min(offshoots.size, 8)] {
    segments = sketch.bolt().segments
    parent = segments[segments.size - 1 - Int(offshoot.parent) % segments.size]
    places = offshoot.places.map(position => samples.place(position.x / 8, position.y / 2))
    line = Stroke.through([parent.to.in_meters()] + places) else continue
    if line.is_long_enough() { sketch.branches.push(Branch(parent, line, offshoot.seed)) }
  }

  sketch.has_forks = each(true, false)
  read = sketch_in(code_for(sketch))
  ink = sketch.stroke.length + sketch.branches.sum(branch => branch.line.length)
  expect (read is not none) == (ink <= 1_500_000)
  if read is some(found) { expect found.bolt().segments == sketch.bolt().segments }
}

test "a code with branches is refused if it's cut short anywhere, or runs on" {
  sketch = opening_with(three_lines)
  code = code_for(sketch)
  expect sketch_in(code) == sketch
  expect every size in 0..code.size { sketch_in(code.first_bytes(size)) is none }
  expect sketch_in(codec.base64_url(bytes_of(sketch) + [0, 0, 0, 0])) is none
}

test "a code is refused if a branch hangs from nothing, or from a later one" {
  sketch = opening_with(three_lines)
  [first, second, third] = sketch.branches else panic("there are three branches")
  stranger = branch_of(example().bolt(), [(500, 900), (1500, 900)])
  for branches in [[second, third], [second, first], [first, stranger]] {
    for has_forks in [true, false] {
      expect sketch_in(code_for(Sketch { ..sketch, branches, has_forks })) is none
    }
  }
}

test "a code may use all 15 km of ink, and not a meter more" {
  trunk = Sketch { stroke: stroke_of([(0, 2100), (0, 900), (0, 0)]), seed: 1, listener: 0 }
  for tip in [3_900, 3_901] {
    branch = branch_of(trunk.bolt(), [(0, 900), (4500, 900), (0, 900), (tip, 900)])
    expect (sketch_in(code_for(Sketch { ..trunk, branches: [branch] })) is none) == (tip > 3_900)
  }
}

test "a code with any byte changed is refused, or is a sound bolt" (at: u8, byte: u8) {
  set_time_limit(120s)
  var bytes = bytes_of(Sketch { ..opening_with(three_lines), has_forks: each(true, false) })
  bytes[Int(at) % bytes.size] = byte
  bolt = sketch_in(codec.base64_url(bytes))?.bolt() else return
  expect loose_segments(bolt) == []
}

test "a link with branches that has been sent goes on giving the same bolt" {
  code =
    "AgAFAAMBAAAAC_1EAAAAlghmAaQGQAFKBH4C0AJYAoAAAAAFAACByAABw_oAAIDoAAHBOGQAAAD-AAAAAQACAUoEfv"
      + "5wAZD__2UGAACa9P__Y8AAAJxAUAAAAgsAAAABAAL-cAGQ-1ACWAABF3MAAOsCAAEZQAAA6mBkAAABoAAAAAEAAgLQAl"
      + "gJxAJY"

  segments = sketch_in(code)?.bolt().segments else panic("the code was refused")
  expect (segments.size, segments.sum(segment => Int(segment.to.x) + segment.to.y))
    == (2_993, 426_119_300)
}

test "a code with the forks off is refused if it's cut short anywhere, or runs on" {
  lines: List<List<(Int, Int)>> = each([], three_lines + [fork_line])
  sketch = Sketch { ..opening_with(lines), has_forks: false }
  code = code_for(sketch)
  expect sketch_in(code) == sketch
  expect every size in 0..code.size { sketch_in(code.first_bytes(size)) is none }
  expect sketch_in(codec.base64_url(bytes_of(sketch) + [0, 0, 0, 0])) is none
}

// The third point is 2 m across, which reads as a count of the two before it.
test "only with its forks on can a code that's cut at the wrong place open as a shorter bolt" {
  stroke = stroke_of([(0, 2100), (300, 1400), (2, 700), (0, 0)])
  has_forks = each(true, false)
  bytes = bytes_of(Sketch { stroke, seed: 1, listener: 0, has_forks })
  expect (sketch_in(codec.base64_url(bytes[..bytes.size - 8])) is none) == not has_forks
}

test "a link with its forks off that has been sent goes on giving the same bolt" {
  code = "AwAFAAEBAAAAC_1EAAAAlghmAaQGQAFKBH4C0AJYAoAAAAAF___PmwABON3_"
    + "_87XAAE3thAAAAF4AAAAAQAC_4IDHvx8A4Q"
  sketch = sketch_in(code) else panic("the code was refused")
  expect sketch == Sketch { ..opening_with([fork_line]), has_forks: false }
  segments = sketch.bolt().segments
  expect (segments.size, segments.sum(segment => Int(segment.to.x) + segment.to.y))
    == (886, 107_884_283)
}
