// This is why a bolt finishes growing. Stretches along the world's edge have their kinks pushed in.
test "a kink shortens a stretch by a quarter" (from: Point, far: Point, is_brief: Bool, seed: u32) {
  along = far.in_meters() - from.in_meters()
  to = if is_brief { Point.nearest(from.in_meters() + along.with_length(8.1)) } else { far }
  length = from.distance_to(to)
  if length <= longest_segment { return }

  var rng = random.new(seed)
  for _ in 0..50 {
    middle = kink(from.in_meters(), to.in_meters(), edit rng)
    expect max(from.distance_to(middle), middle.distance_to(to)) <= length * 3 / 4
  }
}
