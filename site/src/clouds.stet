// Makes a picture of storm clouds out of noise.
import ./world { Vector }

pub const picture_width = 640
pub const picture_height = 170

pub data Color { red: F64, green: F64, blue: F64 }
pub Color is vector

// Both are from 0 to 1.
pub data Puff { cover: F64, light: F64 }

// One for each pixel, row by row. The clouds are solid at the top, and ragged below.
pub fn puffs() -> List<Puff> {
  depths = List.filled_by(picture_width * (picture_height + 3), i => {
    depth_at(F64(i % picture_width), F64(i / picture_width))
  })

  // A cloud that thins out downward is an underside, which catches the light.
  List.filled_by(picture_width * picture_height, i => Puff {
    cover: smooth_step(depths[i] * 4.5),
    light: smooth_step(0.5 + (depths[i] - depths[i + 3 * picture_width]) * 3.6 - depths[i] * 0.36),
  })
}

// Four bytes for each pixel, which are red, green, blue and alpha.
pub fn pixels(puffs: [Puff], shadow: Color, highlight: Color) -> List<u8> {
  var bytes = List<u8>()
  for puff in puffs {
    color = shadow + (highlight - shadow) * puff.light
    for part in [color.red, color.green, color.blue, puff.cover * 255.0] {
      bytes.push(u8(part.to_int_clamped(0, 255)))
    }
  }

  bytes
}

// How thick the cloud is at a pixel. It's clear sky where this is below zero.
fn depth_at(x: F64, y: F64) -> F64 {
  place = Vector { x: x / 72.0, y: y / 54.0 }
  swirl = Vector { x: noise(place * 1.7), y: noise(place * 1.7 + Vector { x: 31.0 }) } * 0.35
  rough_noise(place + swirl) + 0.62 - 1.5 * y / F64(picture_height)
}

// Noise with detail at five sizes, from 0 to 1.
pub fn rough_noise(place: Vector) -> F64 {
  var sum = 0.0, size = 1.0
  for _ in 0..5 {
    sum += noise(place / size + Vector { x: 7.3 / size }) * size / 2.0
    size /= 2.0
  }

  sum
}

// Blends between random values at the corners of a grid.
fn noise(place: Vector) -> F64 {
  (column, row) = (place.x.floor().to_int_clamped(), place.y.floor().to_int_clamped())
  (across, down) = (smooth_step(place.x - F64(column)), smooth_step(place.y - F64(row)))
  upper = blend(corner(column, row), corner(column + 1, row), across)
  lower = blend(corner(column, row + 1), corner(column + 1, row + 1), across)
  blend(upper, lower, down)
}

fn corner(column: Int, row: Int) -> F64 {
  mixed = u32.wrap(column) *% 374_761_393 +% u32.wrap(row) *% 668_265_263
  F64(((mixed ^ (mixed >> 13)) *% 1_274_126_177) >> 16) / 65_536.0
}

fn blend(from: F64, to: F64, share: F64) -> F64 { from + (to - from) * share }

fn smooth_step(value: F64) -> F64 {
  share = value.clamp(0.0, 1.0)
  share * share * (3.0 - 2.0 * share)
}

test "the clouds cover the top of their picture, and leave no edge at the bottom" {
  all = puffs()
  expect all[..picture_width].all(puff => puff.cover == 1.0)
  expect all[all.size - picture_width..].all(puff => puff.cover < 0.05)
}
