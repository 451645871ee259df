// Model strokes and a simulated child's hand, for the other tests to share.

import math { tau }
import random
import vectors { vec2 }
import ./curve { Point }

// Reads points such as "10,50 90,50", in hundredths of the cell.
pub fn stroke(text: Str) -> List<Point> {
  text.words().map(word => {
    (x, y) = word.cut(',')
    Point { x: hundredths(x), y: hundredths(y else panic("no comma")) }
  })
}

fn hundredths(text: Str) -> F64 { (text.to_float() else panic("not a number")) / 100.0 }

// Copies a stroke as a careful child might: a little out of place, tilted and resized, with a
// wavering line, at an uneven speed, on a pen that trembles.
pub fn by_hand(model: [Point], seed: Int) -> List<Point> {
  var rng = random.new(seed)
  corners = model.map(point => vec2(point.x, point.y))
  center = (corners[0] + corners[corners.size - 1]) / 2.0
  shift = vec2(within(edit rng, 0.03), within(edit rng, 0.03))
  tilt = within(edit rng, 8.0.to_radians())
  scale = 1.0 + within(edit rng, 0.15)
  phase = within(edit rng, tau)

  var points = List<Point>(), traveled = 0.0
  for i in 1..corners.size {
    length = (corners[i] - corners[i - 1]).length()
    steps = rng.between(5, 40)
    for step in 0..=steps {
      part = (F64(step) / F64(steps)).powi(2)
      wave = phase + (traveled + part * length) * 25.0
      waver = vec2(wave.sin(), (0.7 * wave).cos()) * 0.006
      tremor = vec2(within(edit rng, 0.002), within(edit rng, 0.002))
      offset = (corners[i - 1].mix(corners[i], part) - center).rotate(vec2(tilt.cos(), tilt.sin()))
      place = center + offset * scale + shift + waver + tremor
      points.push(Point { x: place.x, y: place.y })
    }

    traveled += length
  }

  points
}

fn within(edit rng: random.Rng, limit: F64) -> F64 { (2.0 * rng.float() - 1.0) * limit }
