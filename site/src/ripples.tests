import ./segment { Segment }
import ./world { Point }

test "a ripple has come a quarter of the way after a quarter of its delay" {
  spot = Point { x: 0, y: 0 }
  arrival = Arrival {
    segment: Segment { from: spot, to: spot, strength: 100, depth: 0 },
    distance: 34_300,
    delay: 16_000,
  }

  expect place_of(arrival, Vector { x: 400.0, y: 800.0 }, Vector {}, 4_000)
    == Vector { x: 300.0, y: 600.0 }
}
