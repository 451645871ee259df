// Judges one drawn stroke against one model stroke. Lengths are fractions of the cell's side.

import math { pi }
import vectors { Vec2 }
import ./body { Bodies }
import ./curve { Curve, Samples, sample_count, turn_between }
import ./hooks { has_same_hooks }
import ./tracing { is_trace_of }

// These go from best to worst.
pub type Quality = good | backwards | misshapen

pub data Fit { quality: Quality, distance: F64 }

pub const max_good_distance = 0.13

// A drawing that's further than this from a model isn't an attempt at it.
const max_attempt_distance = 0.22

// Returns none if the drawing is too far from the model to be an attempt at it.
pub fn Fit.of(drawn: Curve, model: Curve) -> Fit? {
  spec forward_gap = distance_between(drawn, model)
  spec backward_gap = distance_between(drawn.reversed(), model)

  // Nothing passes far from its model, and a drawing that's near one is an attempt at it.
  claim match result {
    some(Fit { quality: :good, distance }) => distance == forward_gap and distance <= 0.13
    some(Fit { quality: :backwards, distance }) => distance == backward_gap and distance <= 0.13
    some(Fit { quality: :misshapen, distance }) =>
      distance == min(forward_gap, backward_gap) and distance <= 0.22
    none => not (min(forward_gap, backward_gap) <= 0.22)
  }

  claim (result?.quality == :good) == is_good(drawn, model)
  claim (result?.quality == :backwards)
    == (not is_good(drawn, model) and is_good(drawn.reversed(), model))

  reversed = drawn.reversed()
  ahead = distance_between(drawn, model)
  behind = distance_between(reversed, model)
  if is_good(drawn, model) { return Fit { quality: :good, distance: ahead } }
  if is_good(reversed, model) { return Fit { quality: :backwards, distance: behind } }

  distance = min(ahead, behind)
  if distance <= max_attempt_distance { Fit { quality: :misshapen, distance } } else { none }
}

// A child is told to draw from the other end just when that would have made the stroke good.
pub proof fn backwards_means_good_when_reversed(drawn: Curve, model: Curve) {
  claim (Fit.of(drawn, model)?.quality == :backwards)
    == (Fit.of(drawn, model)?.quality != :good
      and Fit.of(drawn.reversed(), model)?.quality == :good)
}

// Returns the root mean square of the gaps between two pens that draw the curves in step.
pub fn distance_between(a: Curve, b: Curve) -> F64 {
  var total = 0.0
  for i, sample in a.samples { total += (sample - b.samples[i]).length_squared() }
  (total / F64(sample_count)).sqrt()
}

// Some of these tolerances have a fixed part as well as a proportional one, because a child's hand
// strays about as far on a dot as on a long stroke.
pub fn is_good(drawn: Curve, model: Curve) -> Bool {
  is_in_place(drawn, model)
    and allows_length(drawn.length, model.length)
    and has_form_of(drawn, model)
    and (has_details_of(drawn, model) or is_trace_of(drawn, model))
}

// Where a model doubles back, a trace that cuts one corner can seem to differ in these.
fn has_details_of(drawn: Curve, model: Curve) -> Bool {
  has_ends_of(drawn, model)
    and has_hook_side_of(drawn, model)
    and has_hook_side_of(drawn.reversed(), model.reversed())
    and has_same_hooks(drawn, model)
    and has_curve_of(drawn, model)
}

fn is_in_place(drawn: Curve, model: Curve) -> Bool {
  distance_between(drawn, model) <= max_good_distance
}

pub fn allows_length(drawn: F64, model: F64) -> Bool { 0.5 * model <= drawn <= 1.4 * model + 0.05 }

// A hook is too small to change the form much, but it tells 亅 from 丨.
fn has_ends_of(drawn: Curve, model: Curve) -> Bool {
  headings_agree(drawn.start_heading, model.start_heading)
    and headings_agree(drawn.end_heading, model.end_heading)
}

// A tip that folds back on itself goes almost nowhere, and then it's chance which way it points.
fn headings_agree(a: Vec2<F64>, b: Vec2<F64>) -> Bool {
  angle_between(a, b) <= 60.0.to_radians() or (a - b).length() < 0.01
}

// A sharp hook points nearly the same way as its mirror image, so its heading can't tell its side.
fn has_hook_side_of(drawn: Curve, model: Curve) -> Bool {
  // Most models never double back, and then the slower test isn't needed.
  end = model.samples[sample_count - 1]
  if model.samples.all(sample => (end - sample).dot(model.end_heading) >= 0.0) { return true }

  drawn_winding = drawn.winding() else return true
  model_winding = model.winding() else return true
  (drawn_winding - model_winding).abs() <= pi
}

// The form is right if the model needn't turn far to lie on the drawing, and little difference is
// left.
fn has_form_of(drawn: Curve, model: Curve) -> Bool {
  overlay = Overlay.of(drawn.samples, model.samples)
  center = center_of(drawn.samples)
  var spread = 0.0, unexplained = 0.0
  for i, sample in drawn.samples {
    spread += (sample - center).length_squared()
    unexplained += (sample - overlay.samples[i]).length_squared()
  }

  max_slant = 16.0.to_radians() + (0.03 / model.length).atan()
  max_bend = 0.008 + 0.2 * (spread / F64(sample_count)).sqrt()
  overlay.slant <= max_slant and (unexplained / F64(sample_count)).sqrt() <= max_bend
}

// The limit on form grows with the stroke, to leave room for corners that are a little out of
// place. That's too loose for a stroke without any, where the curve alone tells 竖 from 竖撇.
fn has_curve_of(drawn: Curve, model: Curve) -> Bool {
  bodies = Bodies.of(drawn, model) else return true

  // Shrinking the model to a small drawing flattens its curve, so the limit has to shrink too. The
  // hand strays as far as ever, so it doesn't shrink in full.
  max_sway = min(0.055, 0.06 * (drawn.length / model.length).sqrt())
  sway_between(bodies.drawn.samples, bodies.model.samples) <= max_sway
}

// Returns how wide a band along the model the drawing takes up. That's the depth of a bow, and
// twice what a zigzag strays either way.
fn sway_between(drawn: Samples, model: Samples) -> F64 {
  laid = Overlay.of(drawn, model).samples

  // One pen can get ahead of the other without leaving the line. That would pull the overlay off
  // center, so each of the model's samples slides along until it's abreast of the drawing's.
  var headings = [Vec2<F64>.zero(); sample_count], abreast = copy laid
  for i, sample in drawn {
    headings[i] = (laid[min(i + 1, sample_count - 1)] - laid[max(i - 1, 0)]).normalize_or_zero()
    abreast[i] += headings[i] * headings[i].dot(sample - laid[i])
  }

  var left = 0.0, right = 0.0
  for i, sample in Overlay.of(drawn, abreast).samples {
    aside = headings[i].cross(drawn[i] - sample)
    left = min(left, aside)
    right = max(right, aside)
  }

  right - left
}

// A model that's been moved, turned and scaled to lie as close to a drawing as it can (a Procrustes
// fit). `slant` is how far it was turned.
data Overlay { samples: Samples, slant: F64 }

fn Overlay.of(drawn: Samples, model: Samples) -> Overlay {
  drawn_center = center_of(drawn)
  model_center = center_of(model)
  var along = 0.0, across = 0.0, model_spread = 0.0
  for i, sample in drawn {
    d = sample - drawn_center
    m = model[i] - model_center
    along += m.dot(d)
    across += m.cross(d)
    model_spread += m.length_squared()
  }

  var samples = model
  for edit sample in samples {
    m = sample - model_center
    sample = drawn_center + (m * along + m.perpendicular() * across) / model_spread
  }

  Overlay { samples, slant: across.atan2(along).abs() }
}

pub fn center_of(samples: Samples) -> Vec2<F64> {
  var total = Vec2<F64>.zero()
  for sample in samples { total += sample }
  total / F64(sample_count)
}

fn angle_between(a: Vec2<F64>, b: Vec2<F64>) -> F64 { turn_between(a, b).abs() }
