import ./samples { Reach, scribble, stroke_of }

fn example() -> Sketch {
  Sketch { stroke: stroke_of([(-300, 2100), (500, 900), (450, 0)]), seed: 7, listener: -120_000 }
}

test "a code gives back its storm" (start: Reach, rest: List<Reach>, seed: u32, at: Reach) {
  listener = Point.nearest(samples.place(at.x, 0)).x
  sketch = Sketch { stroke: scribble(start, rest), seed, listener }
  read = Sketch.from_code(sketch.code())
  expect (read is not none) == sketch.stroke.is_long_enough()
  if read is some(found) { expect found.storm() == sketch.storm() }
}

test "a code that's cut short anywhere is refused" {
  code = example().code()
  expect Sketch.from_code(code) == example()
  expect every size in 0..code.size { Sketch.from_code(code.first_bytes(size)) is none }
}

test "any bytes are either refused or grow a bolt" (bytes: List<u8>) {
  if Sketch.from_code(codec.base64_url([version] + bytes)) is some(sketch) { _ = sketch.storm() }
}

// Random bytes are nearly always refused for their size, so these have the right shape.
test "a made-up link only opens if a hand could have drawn it" (places: List<Reach>, seed: u32) {
  var bytes: List<u8> = [version]
  bytes.put_be32(seed)
  for reach in [Reach { x: 0, y: 0 }] + places {
    bytes.put_be16(u16.wrap(reach.x))
    bytes.put_be16(u16.wrap(reach.y))
  }

  bytes.put_be16(u16(places.size))
  drawn = Stroke.through(places.map(reach => samples.place(reach.x, reach.y)))
  is_drawable = drawn is some(line)
    and line.is_long_enough()
    and line.points.map(point => Reach { x: point.x / 100, y: point.y / 100 }) == places

  read = Sketch.from_code(codec.base64_url(bytes))
  expect (read is not none) == is_drawable
  if read is some(sketch) {
    expect sketch.stroke == drawn and sketch.storm().arrivals.size > 200
  }
}

test "a link that has been sent goes on giving the same bolt" {
  sketch = Sketch.from_code("AQAAAAf7UAAA_tQINAH0A4QBwgAAAAM") else panic("the code was refused")
  expect sketch == example()
  expect (sketch.storm().bolt.segments.size, sketch.storm().first().distance) == (2_139, 135556)
}
