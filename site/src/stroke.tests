import ./samples { place, stroke_of }

fn path_of(places: [(Int, Int)]) -> List<(Int, Int)> {
  stroke_of(places).from_cloud_to_ground().map(point => (point.x / meter, point.y / meter))
}

test "a line from cloud to ground is kept as it was drawn" {
  expect path_of([(0, 2100), (300, 900), (-50, 0)]) == [(0, 2100), (300, 900), (-50, 0)]
}

test "a line that stops short is joined to the cloud and the ground" {
  expect path_of([(10, 1500), (400, 600)]) == [(10, 2120), (10, 1500), (400, 600), (400, 0)]
}

test "a line that's drawn upward is turned round" {
  expect path_of([(0, 0), (200, 700), (500, 2200)]) == [(500, 2200), (200, 700), (0, 0)]
}

test "a line ends where it first meets the ground" {
  expect path_of([(0, 2100), (100, -80), (900, -80), (900, 500)]) == [(0, 2100), (100, 0)]
}

test "a trembling hand uses no more ink than the way to where it is" {
  stroke = stroke_of([(0, 1000), (20, 1010), (-15, 990), (0, 1039)])
  expect stroke == stroke_of([(0, 1000), (0, 1039)]) and stroke.length == 39 * meter
  expect not stroke.is_long_enough()
}

test "a line needs 150 meters" {
  expect not stroke_of([(0, 1000), (0, 851)]).is_long_enough()
  expect stroke_of([(0, 1000), (0, 850)]).is_long_enough()
}

test "the ink runs out after 15 kilometers, and stays out" {
  var stroke = stroke_of([(-2500, 900), (2500, 900), (-2500, 900), (2400, 900)])
  expect stroke.has_ink()
  stroke.extend(place(2400, 1001))
  stroke.extend(place(2400, 950))
  expect not stroke.has_ink() and stroke.points.size == 4
}

test "a line of exactly 15 kilometers fits, and one a meter longer doesn't" {
  start = [(-2500, 900), (2500, 900), (-2500, 900)]
  expect stroke_of(start + [(2500, 900)]).points.size == 4
  expect stroke_of(start + [(2501, 900)]).points.size == 3
}

test "a line that begins on the ground hasn't landed until it comes back" {
  arch = stroke_of([(0, 0), (100, 500), (200, -10), (300, 500)])
  expect arch.points.map(point => point.x / meter) == [0, 100, 200]
}

test "a place goes to the nearest whole meter" {
  expect Stroke(Vector { x: -7.6, y: 1_000.4 }).points == [Point { x: -800, y: 100_000 }]
}
