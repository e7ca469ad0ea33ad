import ./link { code_for, sketch_in }
import ./samples { Corner, Position, Stride, in_moves, path_from, scribble }
import ./sketch { Sketch }
import ./stroke { Stroke }

fn is_high(position: Position) -> Bool { position.y > 2_400 }

fn places_of(stroke: Stroke) -> List<(Int, Int)> {
  stroke.points.map(point => (point.x / 100, point.y / 100))
}

fn centimeters(from: (Int, Int), to: (Int, Int)) -> Int {
  ((from.0 - to.0).pow(2) * 10_000 + (from.1 - to.1).pow(2) * 10_000).isqrt()
}

fn length_of(line: [(Int, Int)]) -> Int {
  List.filled_by(line.size - 1, i => centimeters(line[i], line[i + 1])).sum()
}

fn pressed(position: Position) -> (Int, Int) {
  (position.x.clamp(-4_500, 4_500), position.y.clamp(0, 2_400))
}

fn crossed(low: Position, high: Position, y: Int = 2_400) -> (Int, Int) {
  x = F64(low.x) + F64((high.x - low.x) * (y - low.y)) / F64(high.y - low.y)
  (x.round().to_int_clamped(-4_500, 4_500), y)
}

// Each meter of the ground that a straight move is on or under, in order.
fn ground_under(from: Position, to: Position) -> List<(Int, Int)> {
  if from.y > 0 and to.y > 0 { return [] }

  (first, _) = if from.y > 0 { crossed(to, from, y: 0) } else { pressed(from) }
  (last, _) = if to.y > 0 { crossed(from, to, y: 0) } else { pressed(to) }
  List.filled_by((last - first).abs() + 1, i => (first + i * (last - first).sign(), 0))
}

// The line through these places, and how many of them it took before the ink ran out.
fn plain_stroke(places: [(Int, Int)]) -> (List<(Int, Int)>, Int) {
  var far_apart: List<(Int, Int)> = [places[0]], line = copy far_apart
  for i, place in places {
    step = centimeters(far_apart[far_apart.size - 1], place)
    if length_of(far_apart) + step > 1_500_000 { return (line, i) }

    line = if step > 0 { far_apart + [place] } else { far_apart }
    if step >= 4_000 { far_apart.push(place) }
    if place.1 == 0 and far_apart.size > 1 { break }
  }

  (line, places.size)
}

// README.md's rules, read with the whole of the hand's path in view. It's none for one that's
// wholly above 2.4 km.
fn plain_line(hand: [Position]) -> List<(Int, Int)>? {
  first = try hand.find_where(position => not is_high(position))
  last = try hand.find_last_where(position => not is_high(position))

  // Each place on the way, and the move that reached it.
  var way = List<((Int, Int), Int)>()
  if first > 0 { way.push((crossed(hand[first], hand[first - 1]), first)) }
  for i in first..min(last + 2, hand.size) {
    if i > 0 {
      way.extend(ground_under(hand[i - 1], hand[i]).map(place => (place, i)))
    }

    way.push((if i > last { crossed(hand[last], hand[i]) } else { pressed(hand[i]) }, i))
  }

  (line, taken) = plain_stroke(way.map(stop => stop.0))
  (_, dry) = way.get(taken) else return line

  // If the ink runs out on a part that's pressed flat, that part would be an end of the line.
  low = hand[..dry].find_last_where(position => not is_high(position)) else return line
  if dry > last or not is_high(hand[low + 1]) { return line }

  cut = try plain_line(hand[..low + 2])
  if length_of(cut) >= 15_000 { cut } else { line }
}

// A hand that's anywhere, one that sweeps in and out of the world's top, one that trembles
// there, or one that skims the ground.
type Manner = anywhere | sweeping | trembling | skimming

fn hand_of(manner: Manner, positions: [Position]) -> List<Position> {
  positions.map(position => match manner {
    :anywhere => position
    :sweeping => Position { x: position.x, y: 2_400 + (position.y - 1_200) / 5 }
    :trembling => Position { x: position.x / 50, y: 2_400 + (position.y - 1_200) / 20 }
    :skimming => Position { x: position.x / 50, y: position.y / 20 - 10 }
  })
}

// The claims begin at the points, so this also checks how a hand's places become those.
test "a line agrees with a plain reading of its rules, after each move" (
  manner: Manner,
  positions: List<Position>,
) {
  hand = hand_of(manner, positions)
  for moves in 1..=hand.size {
    stroke = scribble(hand[0], hand[1..moves])
    if plain_line(hand[..moves]) is some(line) {
      expect places_of(stroke) == line
      expect stroke.is_long_enough() == (length_of(line) >= 15_000)
    } else {
      expect not stroke.is_long_enough()
    }
  }
}

test "a line fits in a link, wherever it was cut" (manner: Manner, positions: List<Position>) {
  [start, ..] = hand_of(manner, positions) else return
  stroke = scribble(start, hand_of(manner, positions[1..]))
  if not stroke.is_long_enough() { return }

  code = code_for(Sketch { stroke, seed: 1, listener: 0 })
  expect sketch_in(code)?.stroke.points == stroke.points
}

test "a line ends where it crosses 2.4 km, however fast the hand moved" {
  stride = each(1, 3, 7, 25, 50, 175, 350)
  rising =
    List.filled_by(350 / stride + 1, i => { Position { x: i * stride, y: 2_000 + 2 * i * stride } })

  up = places_of(scribble(rising[0], rising[1..]))
  down = places_of(scribble(rising[rising.size - 1], rising.reversed()[1..]))
  expect up.first() == some((0, 2_000)) and up.last() == some((200, 2_400))
  expect down.first() == some((200, 2_400))
  expect (up + down).count(((_, y)) => y == 2_400) == 2
}

fn drawn(places: [(Int, Int)]) -> Stroke {
  hand = places.map(((x, y)) => Position { x, y })
  scribble(hand[0], hand[1..])
}

// This is 27 km long, and all of it is above 2.4 km.
const long_sweep = [(0, 2600), (-4500, 2600), (4500, 2600), (-4500, 2600), (0, 2600)]

test "what's left out counts toward neither 150 m nor 15 km" {
  expect not drawn(long_sweep + [(0, 2251)]).is_long_enough()
  expect not drawn([(0, 2251)] + long_sweep).is_long_enough()
  expect drawn([(0, 2250)] + long_sweep).is_long_enough()

  for stroke in [drawn(long_sweep + [(0, 900)]), drawn([(0, 900)] + long_sweep)] {
    expect stroke.has_ink() and places_of(stroke).sorted() == [(0, 900), (0, 2400)]
  }
}

test "a line that rises above 2.4 km in its middle is pressed flat there" {
  expect places_of(drawn([(0, 2000), (300, 2700), (900, 2600), (1000, 0)]))
    == [(0, 2000), (300, 2400), (900, 2400), (1000, 0)]
}

test "a line whose ink runs out up there ends where it left, unless that's too short to strike" {
  cut = drawn([(0, 900)] + long_sweep + [(0, 900)])
  expect not cut.has_ink() and places_of(cut) == [(0, 900), (0, 2400)]
  expect drawn([(0, 2300)] + long_sweep + [(0, 900)]).is_long_enough()
}

test "nothing that a hand does after it has reached the ground changes its line" (
  corners: List<Corner>,
  stride: Stride,
) {
  hand = in_moves(path_from((0, 300), corners), stride)
  landing = hand.find_where(((_, y)) => y <= 0) else return
  expect drawn(hand) == drawn(hand[..landing + 1]) and drawn(hand).tip().y == 0
}

test "a line's last few meters count, whichever way they go" {
  (x, y) = each((0, 1335), (35, 1370), (0, 1405))
  line = drawn([(0, 1500), (0, 1370), (x, y)])
  expect line.length == 16_500 and places_of(line).last() == some((x, y))
}

test "a straight line is as long as the hand's path, at any speed" (end: Corner, stride: Stride) {
  from = (0, 1_000)
  to = (end.x / 2, 1_000 + end.y / 2)
  line = drawn(in_moves([from, to], stride))
  expect places_of(line).last() == some(to)

  // Each place on the way is rounded to a meter, and each step down to a centimeter.
  expect -10 <= line.length - centimeters(from, to) <= 100
}

test "a line keeps within the picture's edges, and lands where the hand did" {
  var pen = Pen(samples.place(1_600, 2_000), 1_400.0)
  pen.move_to(samples.place(0, 600))
  (across, landing) = each((-1_600, -1_200), (-8_000, -1_400))
  pen.move_to(samples.place(across, -200))
  expect places_of(pen.line) == [(1_400, 2_000), (0, 600), (landing, 0)]
}

test "a line that's begun just above the ground lands 40 m from its start, if it stays down" {
  expect places_of(drawn(in_moves([(0, 24), (300, -300), (300, 2000)], each(1, 9, 5_000))))
    == [(0, 24), (32, 0)]
}
