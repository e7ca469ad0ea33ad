import math { pi }
import ./bolt { Bolt }
import ./hearing { first_sound, level, levels, thunder_of, top }
import ./limiter { full_scale, limited }
import ./samples { branched, either_way, stroke_of, upright_storm }
import ./shapes { Shape }
import ./storm { sample_rate }
import ./stroke { Stroke }
import ./world { Vector }

fn loudest(track: [i16]) -> F64 { top(levels(track)) }

// For how many tenths of a second the track is at least half as loud as its loudest.
fn loud_tenths(track: [i16]) -> Int {
  half = loudest(track) / 2.0
  levels(track).count(tenth => tenth >= half)
}

// How fast the wave moves for its size, which is more for a higher sound.
fn sharpness(track: [i16]) -> F64 {
  level(List.filled_by(track.size - 1, i => track[i + 1] / 2 - track[i] / 2)) / level(track)
}

fn arc_around_listener() -> Storm {
  angles = List.filled_by(41, i => F64(i) * pi / 80.0)
  places = angles.map(angle => Vector { x: angle.sin(), y: angle.cos() } * 2_050.0)
  Storm(Bolt.grow(Stroke.through(places) else panic("an arc has places"), 1), 0)
}

test "equal distances make a short, loud, sharp crack, and stretching away makes a long rumble" {
  crack = thunder_of(arc_around_listener()).left
  rumble = thunder_of(Storm(Bolt.grow(stroke_of([(2600, 2100), (600, 0)]), 1), 0)).left
  expect loud_tenths(crack) <= 6 and loud_tenths(rumble) >= 20
  expect loudest(crack) > 3.0 * loudest(rumble)
  expect sharpness(crack) > 1.8 * sharpness(rumble)
}

test "a rumble is loud enough to hear" {
  expect loudest(thunder_of(upright_storm(listener: 400)).left) > 3_277.0
}

test "a close strike is a sharp bang, and not a rumble that's been turned up" {
  bang = thunder_of(upright_storm(listener: 0, seed: each(1, 2, 3))).left
  expect sharpness(bang[..sample_rate / 5]) > 2.0 * sharpness(bang[sample_rate..])
}

test "a bolt on the left is louder in the left ear, and the other way round" {
  on_left = thunder_of(upright_storm(listener: 2_000))
  on_right = thunder_of(upright_storm(listener: -2_000))
  expect level(on_left.left) > 1.5 * level(on_left.right)
  expect level(on_right.right) > 1.5 * level(on_right.left)
}

test "a step of one meter changes the thunder" {
  at = each(-4_500, -700, 0, 1_500)
  expect thunder_of(upright_storm(listener: at)) != thunder_of(upright_storm(listener: at + 1))
}

test "thunder fades to silence, and doesn't end with a click" {
  track = thunder_of(arc_around_listener()).right
  expect level(track[track.size - 160..]) < 16.0
}

test "the first sound can be heard, though it comes from the tip of a fork" {
  storm = upright_storm(listener: 1_200, seed: each(1, 2, 3))
  (start, track) = (storm.first().delay, thunder_of(storm).left)
  expect storm.first().segment.strength < 30
  expect track[start..start + sample_rate / 10].any(sample => Int(sample).abs() > full_scale / 20)
}

test "three claps stand out from the lulls between them" {
  track = thunder_of(Storm(Bolt.grow(Shape.claps.stroke(0), each(1, 2, 3)), shapes.listener)).right
  around =
    [3, 4, 5, 6, 7].map(second => loudest(track[second * 16_000 - 1_600..second * 16_000 + 3_200]))
  expect min(around[0], min(around[2], around[4])) > 1.8 * max(around[1], around[3])
}

test "the longest scribble has a thunder, from right under it and from across the world" {
  scribble = stroke_of(List.filled_by(400, i => (4_300 + 200 * (i % 2), 2_300 - 20 * i)))
  storm = Storm(Bolt.grow(scribble, 1), each(-450_000, 440_000))
  expect not scribble.has_ink()
  expect first_sound(thunder_of(storm).left) == storm.first().delay
}

// The claims only keep a sample from the full scale itself, which is 32,767.
test "the densest scribble overhead is a close strike that's on time, and stays under 32,700" {
  set_time_limit(120s)
  (width, height) = each((300, 30), (300, 100), (140, 20), (140, 130))
  zigzag = List.filled_by(400, i => (width * (i % 2) - width / 2, height + 3 * (i % 7)))
  scribble = stroke_of([(0, 2_000)] + zigzag)
  storm = Storm(either_way(Bolt.grow(scribble, each(1, 2))), 0)
  expect not scribble.has_ink() and storm.is_close()

  thunder = thunder_of(storm)
  for track in [thunder.left, thunder.right] {
    expect first_sound(track) == storm.first().delay
    expect track.all(sample => Int(sample).abs() < 32_700)
  }

  expect max(loudest(thunder.left[..sample_rate]), loudest(thunder.right[..sample_rate]))
    >= 16_056.0
}

test "all the ink in branches overhead is a close strike that's on time, and stays under 32,700" {
  set_time_limit(120s)
  height = each(30, 130)
  var bolt = Bolt.grow(stroke_of([(80, 2_000), (80, height), (400, 0)]), 1)
  for i in 0..79 {
    side = if i % 2 == 0 { 80 } else { -80 }
    bolt = branched(bolt, [[(side, height), (-side, height)]], seed: u32(i))
  }

  storm = Storm(either_way(bolt), 0)
  thunder = thunder_of(storm)
  for track in [thunder.left, thunder.right] {
    expect first_sound(track) == storm.first().delay
    expect track.all(sample => Int(sample).abs() < 32_700)
  }

  expect storm.is_close() and loudest(thunder.left[..sample_rate]) >= 16_056.0
}

test "a scribble is only damped while it's loud, and the rest of its bolt is as it would be" {
  set_time_limit(120s)
  passes = List.filled_by(38, i => (300 * (i % 2) - 150, 700))
  storm = Storm(Bolt.grow(stroke_of([(-150, 2_100)] + passes + [(1_500, 0)]), 1), 0)
  plain = mix(storm, :left, Voices()).map(limited)
  (damped, undamped) = (thunder_of(storm).left.chunks(1_600).list(), plain.chunks(1_600).list())
  expect damped != undamped
  for tenth, samples in undamped {
    expect level(damped[tenth]) >= 0.7 * level(samples)
    if not (17 <= tenth < 27) { expect damped[tenth] == samples }
  }
}
