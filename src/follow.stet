// Fits a placing to the strokes that a child has been credited with.

import vectors { Vec2, vec2 }
import ./curve { Curve, Point, Samples }
import ./overlay { center_of }
import ./placing { Bounds, Placing }

// The size is a weighted mean of three kinds of evidence. One is how far apart the strokes are,
// whose weight is the sum of their models' squared distances from their common center. Another is
// each stroke's own size, with up to this weight.
const stroke_weight = 0.05

// A dot says little about the size, so a stroke of this length has only half of that weight.
const dot_length = 0.2

// The last is the opening size, with up to this weight.
const opening_weight = 0.015

// A careful hand strays by chance, and chasing that would cause mistakes in a dense character. So
// the placing holds back toward the opening until the squared gaps from it add up to about this.
const chance_misfit = 0.003

// What a credited stroke says about the placing. `center` is where it is on the display, and `size`
// is how large it is there compared with its model.
pub type Ink { center: Vec2<F64>, size: F64, model_center: Vec2<F64>, weight: F64 }

// `drawn` is the stroke as it was judged, with `placing` undone.
pub fn Ink.of(drawn: Curve, model: Curve, placing: Placing) -> Ink {
  Ink {
    center: placed(center_of(drawn.samples), placing),
    size: placing.size * (spread_of(drawn.samples) / spread_of(model.samples)).sqrt(),
    model_center: center_of(model.samples),
    weight: stroke_weight / (1.0 + (dot_length / model.length).powi(2)),
  }
}

// Returns the allowed placing that puts the models' centers on the child's, as nearly as it can.
// Returns none if there's no ink. `stroke_count` is how many strokes the whole character has.
pub fn fit_placing(ink: [Ink], stroke_count: Size, opening: Placing, bounds: Bounds) -> Placing? {
  claim if result is some(placing) { bounds.allows(placing) }

  if ink.is_empty() { return none }
  center = mean(ink, stroke => stroke.center)
  model_center = mean(ink, stroke => stroke.model_center)

  // The opening stands in for the strokes that aren't credited, so it plays no part in the remarks
  // on a character that the child wrote all of.
  uncredited = 1.0 - F64(ink.size) / F64(stroke_count)
  var weight = opening_weight * uncredited
  var total = weight * opening.size
  for stroke in ink {
    arm = stroke.model_center - model_center
    total += arm.dot(stroke.center - center) + stroke.weight * stroke.size
    weight += arm.length_squared() + stroke.weight
  }

  growth = total / weight - opening.size
  drift = center - placed(model_center, opening)
  misfit = weight * growth * growth + F64(ink.size) * drift.length_squared()
  hold = if uncredited > 0.0 { (-misfit / (chance_misfit * uncredited)).exp() } else { 0.0 }

  // The size is limited first, so that the shift is right for the size that's used.
  size = bounds.allowed_size(rounded(opening.size + growth * (1.0 - hold)))
  shift = center - drift * hold - placed(model_center, Placing { size, right: 0.0, down: 0.0 })
  bounds.confine(Placing { size, right: rounded(shift.x), down: rounded(shift.y) })
}

// A child who traces at size 0.8 mustn't be found to write at 0.79999999, and be told it's small.
fn rounded(value: F64) -> F64 { value.round_to(4) }

fn placed(place: Vec2<F64>, placing: Placing) -> Vec2<F64> {
  Point { x, y } = placing.apply(Point { x: place.x, y: place.y })
  vec2(x, y)
}

fn spread_of(samples: Samples) -> F64 {
  center = center_of(samples)
  samples.sum(sample => (sample - center).length_squared())
}

fn mean(ink: [Ink], place_of: fn(Ink) -> Vec2<F64>) -> Vec2<F64> {
  var total = Vec2<F64>.zero()
  for stroke in ink { total += place_of(stroke) }
  total / F64(ink.size)
}
