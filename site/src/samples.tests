// Strokes for tests, written in meters.
import ./bolt { Bolt }
import ./pen { Pen }
import ./storm { Storm }
import ./stroke { Stroke }
import ./world { Vector, meter }

// A place that a hand may reach, which includes some that are outside the world.
pub data Reach { x: Int where -5_000 <= it <= 5_000, y: Int where -300 <= it <= 2_700 }

pub fn place(x: Int, y: Int) -> Vector { Vector { x: F64(x), y: F64(y) } }

pub fn stroke_of(places: [(Int, Int)]) -> Stroke {
  Stroke.through(places.map(((x, y)) => place(x, y))) else panic("a stroke needs a place")
}

pub fn scribble(start: Reach, rest: [Reach]) -> Stroke {
  var pen = Pen(place(start.x, start.y))
  for reach in rest { pen.move_to(place(reach.x, reach.y)) }

  pen.line
}

// A bolt that comes straight down at the middle of the world.
pub fn upright_storm(listener: Int, seed: u32 = 1) -> Storm {
  Storm(Bolt.grow(stroke_of([(0, 2100), (0, 0)]), seed), listener * meter)
}
