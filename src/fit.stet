// Judges one drawn stroke against one model stroke. Lengths are fractions of the cell's side.

import math { pi }
import vectors { Vec2 }
import ./curve { Curve, sample_count, turn_between }

// These go from best to worst.
pub type Quality = good | backwards | misshapen

pub data Fit { quality: Quality, distance: F64 }

// A drawing that's further than this from a model isn't an attempt at it.
const max_attempt_distance = 0.22

// Returns none if the drawing is too far from the model to be an attempt at it.
pub fn Fit.of(drawn: Curve, model: Curve) -> Fit? {
  spec forward_gap = distance_between(drawn, model)
  spec backward_gap = distance_between(drawn.reversed(), model)

  // Nothing passes far from its model, and a drawing that's near one is an attempt at it.
  claim match result {
    some(Fit { quality: :good, distance }) => distance == forward_gap and distance <= 0.13
    some(Fit { quality: :backwards, distance }) => distance == backward_gap and distance <= 0.13
    some(Fit { quality: :misshapen, distance }) =>
      distance == min(forward_gap, backward_gap) and distance <= 0.22
    none => not (min(forward_gap, backward_gap) <= 0.22)
  }

  reversed = drawn.reversed()
  ahead = distance_between(drawn, model)
  behind = distance_between(reversed, model)
  if is_good(drawn, model) { return Fit { quality: :good, distance: ahead } }
  if is_good(reversed, model) { return Fit { quality: :backwards, distance: behind } }

  distance = min(ahead, behind)
  if distance <= max_attempt_distance { Fit { quality: :misshapen, distance } } else { none }
}

// A child is told to draw from the other end just when that would have made the stroke good.
pub proof fn backwards_means_good_when_reversed(drawn: Curve, model: Curve) {
  claim (Fit.of(drawn, model)?.quality == :backwards)
    == (Fit.of(drawn, model)?.quality != :good
      and Fit.of(drawn.reversed(), model)?.quality == :good)
}

// Returns the root mean square of the gaps between two pens that draw the curves in step.
pub fn distance_between(a: Curve, b: Curve) -> F64 {
  var total = 0.0
  for i, sample in a.samples { total += (sample - b.samples[i]).length_squared() }
  (total / F64(sample_count)).sqrt()
}

// Some of these tolerances have a fixed part as well as a proportional one, because a child's hand
// strays about as far on a dot as on a long stroke.
fn is_good(drawn: Curve, model: Curve) -> Bool {
  is_in_place(drawn, model)
    and has_length_of(drawn, model)
    and has_ends_of(drawn, model)
    and has_form_of(drawn, model)
    and has_hook_side_of(drawn, model)
    and has_hook_side_of(drawn.reversed(), model.reversed())
}

fn is_in_place(drawn: Curve, model: Curve) -> Bool { distance_between(drawn, model) <= 0.13 }

fn has_length_of(drawn: Curve, model: Curve) -> Bool {
  0.5 * model.length <= drawn.length <= 1.4 * model.length + 0.05
}

// A hook is too small to change the form much, but it tells 亅 from 丨.
fn has_ends_of(drawn: Curve, model: Curve) -> Bool {
  headings_agree(drawn.start_heading, model.start_heading)
    and headings_agree(drawn.end_heading, model.end_heading)
}

// A tip that folds back on itself goes almost nowhere, and then it's chance which way it points.
fn headings_agree(a: Vec2<F64>, b: Vec2<F64>) -> Bool {
  angle_between(a, b) <= 60.0.to_radians() or (a - b).length() < 0.01
}

// A sharp hook points nearly the same way as its mirror image, so its heading can't tell its side.
fn has_hook_side_of(drawn: Curve, model: Curve) -> Bool {
  // Most models never double back, and then the slower test isn't needed.
  end = model.samples[sample_count - 1]
  if model.samples.all(sample => (end - sample).dot(model.end_heading) >= 0.0) { return true }

  drawn_winding = drawn.winding() else return true
  model_winding = model.winding() else return true
  (drawn_winding - model_winding).abs() <= pi
}

// Moves, turns and scales the model to lie as close to the drawing as it can (a Procrustes fit).
// The form is right if it needn't turn far, and little difference is left.
fn has_form_of(drawn: Curve, model: Curve) -> Bool {
  drawn_center = center_of(drawn)
  model_center = center_of(model)
  var along = 0.0, across = 0.0, drawn_spread = 0.0, model_spread = 0.0
  for i, sample in drawn.samples {
    d = sample - drawn_center
    m = model.samples[i] - model_center
    along += m.dot(d)
    across += m.cross(d)
    drawn_spread += d.length_squared()
    model_spread += m.length_squared()
  }

  slant = across.atan2(along).abs()
  max_slant = 16.0.to_radians() + (0.03 / model.length).atan()

  // Rounding can take a perfect fit's remainder below zero, so it's compared without a root.
  unexplained = drawn_spread - (along * along + across * across) / model_spread
  max_bend = 0.008 + 0.2 * (drawn_spread / F64(sample_count)).sqrt()
  slant <= max_slant and unexplained / F64(sample_count) <= max_bend * max_bend
}

fn center_of(curve: Curve) -> Vec2<F64> {
  var total = Vec2<F64>.zero()
  for sample in curve.samples { total += sample }
  total / F64(sample_count)
}

fn angle_between(a: Vec2<F64>, b: Vec2<F64>) -> F64 { turn_between(a, b).abs() }
