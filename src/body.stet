// Tells a stroke's body from the hooks and flicks at its ends. Lengths are fractions of the cell.

import ./curve { Corner, Curve, sample_count, tip_length }

// A longer last leg is part of the body, like the 竖 of a 横折.
const max_closing_hook = 0.18

// A narrow 横折 has a short first leg, so an opening hook has to be shorter still, or fold back.
const max_opening_hook = 0.1
const max_folded_opening_hook = 0.14
const min_fold = 110.0.to_radians()

const max_flick = tip_length / 2.0

// Returns the length of the flick or hook that a model begins with, or 0 if it has none.
pub fn opening_hook(model: Curve) -> F64 {
  model.corners().last_where(corner => ends_opening_hook(corner, model))?.distance else 0.0
}

fn ends_opening_hook(corner: Corner, stroke: Curve) -> Bool {
  longest = if corner.turn > min_fold { max_folded_opening_hook } else { max_opening_hook }
  corner.distance < max_flick or corner.distance < min(longest, stroke.length / 3.0)
}

fn starts_closing_hook(corner: Corner, stroke: Curve) -> Bool {
  stroke.length - corner.distance < min(max_closing_hook, stroke.length / 3.0)
}

// A drawing and its model, without their hooks and flicks.
pub data Bodies { drawn: Curve, model: Curve }

// Returns none if the model has a corner apart from its hooks.
pub fn Bodies.of(drawn: Curve, model: Curve) -> Bodies? {
  opening = opening_hook(model)
  var closing = 0.0
  for corner in model.corners() {
    if corner.distance <= opening { continue }
    if not starts_closing_hook(corner, model) { return none }
    closing = max(closing, model.length - corner.distance)
  }

  // A ring such as 〇 may pass its start on either side, so its end is left aside like a hook.
  if is_ring(model) {
    return Bodies {
      drawn: without_ends(drawn, 0.0, drawn.length / 10.0),
      model: without_ends(model, 0.0, model.length / 10.0),
    }
  }

  scale = drawn.length / model.length
  drawn_opening = drawn_hook(drawn, opening * scale)
  drawn_closing = drawn_hook(drawn.reversed(), closing * scale)
  Bodies {
    drawn: without_ends(drawn, drawn_opening, drawn_closing),
    model: without_ends(model, opening, closing),
  }
}

fn is_ring(stroke: Curve) -> Bool {
  (stroke.samples[sample_count - 1] - stroke.samples[0]).length() < stroke.length / 10.0
}

// Returns how much of a drawing's start is a hook or a flick, given how long the model's is there.
fn drawn_hook(drawn: Curve, expected: F64) -> F64 {
  corners = drawn.corners().map(corner => corner.distance).filter(at => at < drawn.length / 3.0)
  if expected < max_flick { return corners.filter(at => at < tip_length).max() else 0.0 }

  // A child's hook can be longer or shorter than the model's, or too blunt to have a corner.
  nearest =
    corners.filter(at => at >= min(max_flick, expected / 2.0)).min_by(at => (at - expected).abs())
  nearest else sharpest_turn_near(drawn, expected)
}

fn sharpest_turn_near(stroke: Curve, distance: F64) -> F64 {
  // A longer reach could take in a bend of the body instead.
  reach = 0.02
  var sharpest = distance
  for tenths in 7..=13 {
    at = distance * F64(tenths) / 10.0
    if stroke.turn_at(at, reach) > stroke.turn_at(sharpest, reach) { sharpest = at }
  }

  sharpest
}

// This takes a sliver more off each end, where the pen may already be turning.
fn without_ends(curve: Curve, opening: F64, closing: F64) -> Curve {
  sliver = (curve.length - opening - closing) / 80.0
  curve.part(opening + sliver, curve.length - closing - sliver)
}
