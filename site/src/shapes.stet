// Bolts that are ready to try, which also let someone with no pointer make one. They fit the
// narrowest screen.
import random
import ./storm { speed_of_sound }
import ./stroke { Stroke }
import ./world { Spot, Vector, meter, meters }

pub table Shape | label: Str {
  crack         | "Crack"
  rumble        | "Rumble"
  claps         | "Three claps"
  surprise      | "Surprise"
}

// Each shape is meant to be heard from here.
pub const listener: Spot = -1_000 * meter

// Only a surprise depends on the seed.
pub fn Shape.stroke(self, seed: u32) -> Stroke {
  places = match self {
    :crack => along_ring(6, from: 86, to: 0)
    :rumble => [Vector { x: 1_350.0, y: 2_100.0 }, Vector { x: -650.0 }]
    :claps => along_ring(7, from: 64, to: 42)
      + along_ring(5, from: 46, to: 18)
      + along_ring(3, from: 34, to: 2)
    :surprise => wandering(seed)
  }

  Stroke.through(places) else panic("every shape has places")
}

// Follows the ring that's so many seconds from the listener, between two angles above the ground.
fn along_ring(second: Int, from: Int, to: Int) -> List<Vector> {
  radius = meters(second * speed_of_sound)
  List.filled_by((from - to) / 2 + 1, step => {
    angle = F64(from - 2 * step).to_radians()
    Vector { x: meters(listener) + radius * angle.cos(), y: radius * angle.sin() }
  })
}

fn wandering(seed: u32) -> List<Vector> {
  var rng = random.new(seed)
  var x = F64(rng.between(-900, 1_200)), places = List<Vector>()
  for row in reverse 0..=7 {
    places.push(Vector { x, y: F64(row) * 300.0 })
    x = (x + F64(rng.between(-520, 520))).clamp(-1_350.0, 1_350.0)
  }

  places
}
