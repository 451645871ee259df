// Finds the beginning of a model stroke that a drawing copies, if the child lifted the pen early.

import vectors { Vec2 }
import ./curve { Curve }
import ./fit { allows_length, distance_between, is_good, max_good_distance }
import ./hooks { opening_hook }
import ./overlay { center_of }

// A beginning can stop anywhere in a model's last two thirds, so this many places are tried there.
const stop_count = 48

// Returns how far the drawing is from the nearest beginning that it's good for, if there is one.
pub fn beginning_distance(drawn: Curve, model: Curve) -> F64? {
  claim if result is some(distance) { distance <= 0.13 }

  center = center_of(drawn.samples)

  // Judging a shape is the slow part, so the nearest are tried first.
  candidates = beginning_lengths(model, drawn.length)
    .filter(length => allows_length(drawn.length, length) and is_near(center, model, length))
    .map(length => (distance_between(drawn, model.part(0.0, length)), length))
    .sorted_by(((distance, _)) => distance)
  for (distance, length) in candidates {
    if distance <= max_good_distance and is_good(drawn, model.part(0.0, length)) { return distance }
  }

  none
}

// Rules out most beginnings without sampling them. A beginning's center is within about a quarter
// of its length of its midpoint, and a good drawing's center is no further off than its samples.
fn is_near(drawn_center: Vec2<F64>, model: Curve, length: F64) -> Bool {
  (drawn_center - model.at(length / 2.0)).length() <= max_good_distance + 0.26 * length
}

// The drawing's own length is among these, so that an exact trace has an exact match.
fn beginning_lengths(model: Curve, drawn_length: F64) -> List<F64> {
  third = model.length / 3.0
  var lengths = List.filled_by(stop_count, i => third + 2.0 * third * F64(i) / F64(stop_count))
  if third < drawn_length < model.length { lengths.push(drawn_length) }
  for corner in model.corners() { lengths.push(corner.distance) }

  hook = opening_hook(model)
  lengths.filter(length => length > hook)
}
