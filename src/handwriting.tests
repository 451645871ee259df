// Model strokes and a simulated child's hand, for the other tests to share.

import math { tau }
import random
import vectors { Vec2, vec2 }
import ./curve { Point, turn_between }
import ./placing { Placing }

// Each of these is a character's strokes in their standard order, with a ";" between strokes.
pub const ten = "12,48 88,48; 50,10 50,92"                                                     // 十
pub const two = "26,32 74,30; 10,72 90,70"                                                     // 二
pub const three = "22,22 78,22; 28,50 72,50; 12,80 88,80"                                      // 三
pub const fire = "22,35 29,52; 78,30 66,47; 49,10 48,50 38,74 14,90; 50,52 64,75 88,89"        // 火
pub const moon = "33,13 33,55 28,75 15,91; 34,14 70,12 70,91 59,84; 35,37 60,36; 34,58 60,57"  // 月

// These have like strokes close together. The three inside 真 are 9% of the cell apart.
pub const truth = "18,17 82,17; 51,4 47,30; 32,31 32,72; 33,31 68,31 68,72; 34,43 62,43; "  // 真
  + "34,52 62,52; 34,61 62,61; 8,73 92,73; 41,80 32,89 19,95; 60,80 79,94"

pub const spring = "27,19 73,17; 30,31 70,29; 9,44 91,42; 50,5 45,32 31,57 6,76; "  // 春
  + "56,45 72,61 95,71; 36,62 36,94; 37,63 63,62 63,95; 38,77 59,76; 38,91 61,90"

pub const thanks = "14,16 23,25; 4,44 19,41 17,78 28,68; 47,9 41,22; 36,23 36,60; "  // 谢
  + "37,24 55,22 55,89 47,83; 38,36 51,35; 38,47 51,46; 28,61 53,57; 53,60 42,74 27,85; "
  + "61,40 96,37; 83,10 83,91 73,85; 65,53 71,63"

pub const win = "47,3 53,10; 12,15 88,14; 25,16 25,27 80,27; 29,35 31,47; "  // 赢
  + "30,36 71,35 69,46; 32,46 70,46; 14,55 14,78 6,95; 15,56 30,55 30,94 23,89; 16,67 27,67; "
  + "16,78 27,78; 40,56 40,79; 41,56 58,55 58,79; 49,63 47,82 36,95; 52,85 59,93; "
  + "69,55 68,78 62,94; 70,56 83,55 83,88 88,93 96,92 97,82; 72,69 78,77"

pub const characters = [
  ten,
  three,
  fire,
  // 小
  "50,10 50,88 39,80; 30,40 14,68; 70,40 87,66",
  // 永
  "44,8 55,17; 32,30 50,28 50,90 41,83; 14,48 37,46 28,66 10,82; 78,32 58,50; 54,44 68,68 92,82",
  // 目
  "28,12 28,90; 28,13 72,13 72,90; 30,38 68,38; 30,62 68,62; 30,86 70,86",
  // 点
  "47,8 47,42; 49,24 76,24; 27,43 29,67; 28,43 73,43 70,65; 30,65 72,65; 21,77 13,92; "
    + "37,78 41,90; 57,77 63,89; 77,76 88,90",
  // 河
  "14,15 24,24; 8,39 18,48; 10,86 26,60; 34,20 94,20; 41,39 42,66; 42,39 62,39 61,62; "
    + "43,63 62,63; 79,21 79,90 68,83",
  truth,
  spring,
  thanks,
  win,
]

// Each of these is one of the basic strokes.
pub const horizontal: List<Point> = stroke("15,50 85,50")
pub const vertical: List<Point> = stroke("50,10 50,90")
pub const hooked_vertical: List<Point> = stroke("50,10 50,90 41,83")
pub const left_falling: List<Point> = stroke("60,15 55,45 42,70 20,88")
pub const dot: List<Point> = stroke("46,20 54,28")
pub const corner: List<Point> = stroke("40,40 60,40 60,60")
pub const bend_and_hook: List<Point> = stroke("35,15 35,75 42,85 85,85 87,72")

pub fn strokes(text: Str) -> List<List<Point>> { text.split(';').map(part => stroke(part)) }

// Reads points such as "10,50 90,50", in hundredths of the cell.
pub fn stroke(text: Str) -> List<Point> {
  text.words().map(word => {
    (x, y) = word.cut(',')
    Point { x: hundredths(x), y: hundredths(y else panic("no comma")) }
  })
}

fn hundredths(text: Str) -> F64 { (text.to_float() else panic("not a number")) / 100.0 }

// Returns the point that's `distance` hundredths from `from`. 0 degrees is right, and 90 is down.
pub fn toward(from: Point, degrees: Int, distance: F64) -> Point {
  angle = F64(degrees).to_radians()
  Point { x: from.x + angle.cos() * distance / 100.0, y: from.y + angle.sin() * distance / 100.0 }
}

pub fn shifted(points: [Point], degrees: Int, distance: F64) -> List<Point> {
  points.map(point => toward(point, degrees, distance))
}

// The shifts are in hundredths of the cell.
pub fn placing(size: F64, right: F64, down: F64) -> Placing {
  Placing { size, right: right / 100.0, down: down / 100.0 }
}

// Returns a stroke as it's written at a placing. It doesn't use the code that it's there to test.
pub fn written_at(at: Placing, points: [Point]) -> List<Point> {
  points.map(point => Point {
    x: 0.5 + at.size * (point.x - 0.5) + at.right,
    y: 0.5 + at.size * (point.y - 0.5) + at.down,
  })
}

// Says whether two placings differ by no more than `margin` in their size and in each shift.
pub fn is_within(margin: F64, a: Placing, b: Placing) -> Bool {
  [a.size - b.size, a.right - b.right, a.down - b.down].all(gap => gap.abs() <= margin)
}

// Says whether two strokes have the same points, apart from rounding.
pub fn are_same(a: [Point], b: [Point]) -> Bool {
  a.size == b.size and every i in 0..a.size { leg(a[i], b[i]).length() < 1e-12 }
}

// No leg is as long as this gap, so a pen that has it reports only the stroke's own points.
pub const sparse_pen = 1000.0

// Follows a stroke exactly, with a pen that reports a point at least every `gap` hundredths.
pub fn traced(model: [Point], gap: F64) -> List<Point> {
  corners = model.map(point => vec2(point.x, point.y))
  var points: List<Point> = [model[0]]
  for i in 1..corners.size {
    length = (corners[i] - corners[i - 1]).length()
    steps = (100.0 * length / gap).ceil().to_int() else panic("too many steps")
    for step in 1..=steps {
      place = corners[i - 1].mix(corners[i], F64(step) / F64(steps))
      points.push(Point { x: place.x, y: place.y })
    }
  }

  points
}

// Returns each way to break a stroke off: at a corner, or anywhere from a third of its length on.
// The model has no opening hook, and has a single point at each corner.
pub fn broken_off(model: [Point]) -> List<List<Point>> {
  var all = List<List<Point>>()
  for i in 1..model.size - 1 {
    turn = turn_between(leg(model[i - 1], model[i]), leg(model[i], model[i + 1]))
    if turn.abs() > 60.0.to_radians() { all.push(model[..i + 1]) }
  }

  points = traced(model, 0.7)
  gaps = List.filled_by(points.size - 1, i => leg(points[i], points[i + 1]).length())
  for i in 1..gaps.size {
    if gaps[..i].sum() >= gaps.sum() / 3.0 { all.push(points[..i + 1]) }
  }

  all
}

fn leg(from: Point, to: Point) -> Vec2<F64> { vec2(to.x - from.x, to.y - from.y) }

// Copies a stroke as a careful child might: a little out of place, tilted and resized, with a
// wavering line, at an uneven speed, on a pen that trembles.
pub fn by_hand(model: [Point], seed: Int) -> List<Point> {
  var rng = random.new(seed)
  corners = model.map(point => vec2(point.x, point.y))
  center = (corners[0] + corners[corners.size - 1]) / 2.0
  shift = vec2(within(edit rng, 0.03), within(edit rng, 0.03))
  tilt = within(edit rng, 8.0.to_radians())
  scale = 1.0 + within(edit rng, 0.15)
  phase = within(edit rng, tau)

  var points = List<Point>(), traveled = 0.0
  for i in 1..corners.size {
    length = (corners[i] - corners[i - 1]).length()
    steps = rng.between(5, 40)
    for step in 0..=steps {
      part = (F64(step) / F64(steps)).powi(2)
      wave = phase + (traveled + part * length) * 25.0
      waver = vec2(wave.sin(), (0.7 * wave).cos()) * 0.006
      tremor = vec2(within(edit rng, 0.002), within(edit rng, 0.002))
      offset = (corners[i - 1].mix(corners[i], part) - center).rotate(vec2(tilt.cos(), tilt.sin()))
      place = center + offset * scale + shift + waver + tremor
      points.push(Point { x: place.x, y: place.y })
    }

    traveled += length
  }

  points
}

fn within(edit rng: random.Rng, limit: F64) -> F64 { (2.0 * rng.float() - 1.0) * limit }
