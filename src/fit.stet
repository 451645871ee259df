// Judges one drawn stroke against one model stroke. The limits on its place, length and overall
// form are here, and the finer ones are in hooks.stet and body.stet. Lengths are fractions of the
// cell.

import ./body { has_body_of }
import ./curve { Curve, sample_count }
import ./hooks { has_hooks_of }
import ./overlay { Overlay, center_of }
import ./tracing { is_trace_of }

// These go from best to worst.
pub type Quality = good | backwards | misshapen

pub data Fit { quality: Quality, distance: F64 }

// A good stroke is on average no further than this from its model.
pub const max_good_distance = 0.13

// A drawing that's further than this from a model isn't an attempt at it.
const max_attempt_distance = 0.22

// The limits on length, slant and bend each have a fixed margin, because a child's hand strays
// about as far on a dot as on a long stroke.
const min_length_share = 0.5
const max_length_share = 1.4
const length_margin = 0.05

// The slant's margin is how far it may move one end of the stroke.
const max_slant = 16.0.to_radians()
const slant_margin = 0.03

// The bend is what still differs once the model lies on the drawing, as a share of the drawing's
// radius. Between two corners, legs that are too long and too short put the pens further out of
// step.
const max_bend_share = 0.2
const max_bend_share_with_two_corners = 0.22
const bend_margin = 0.008

// Returns none if the drawing is too far from the model to be an attempt at it.
pub fn Fit.of(drawn: Curve, model: Curve) -> Fit? {
  spec forward_gap = distance_between(drawn, model)
  spec backward_gap = distance_between(drawn.reversed(), model)

  // Nothing passes far from its model, and a drawing that's near one is an attempt at it.
  claim match result {
    some(Fit { quality: :good, distance }) => distance == forward_gap and distance <= 0.13
    some(Fit { quality: :backwards, distance }) => distance == backward_gap and distance <= 0.13
    some(Fit { quality: :misshapen, distance }) =>
      distance == min(forward_gap, backward_gap) and distance <= 0.22
    none => not (min(forward_gap, backward_gap) <= 0.22)
  }

  claim (result?.quality == :good) == is_good(drawn, model)
  claim (result?.quality == :backwards)
    == (not is_good(drawn, model) and is_good(drawn.reversed(), model))

  reversed = drawn.reversed()
  ahead = distance_between(drawn, model)
  behind = distance_between(reversed, model)
  if is_good(drawn, model) { return Fit { quality: :good, distance: ahead } }
  if is_good(reversed, model) { return Fit { quality: :backwards, distance: behind } }

  distance = min(ahead, behind)
  if distance <= max_attempt_distance { Fit { quality: :misshapen, distance } } else { none }
}

// A child is told to draw from the other end just when that would have made the stroke good.
pub proof fn backwards_means_good_when_reversed(drawn: Curve, model: Curve) {
  claim (Fit.of(drawn, model)?.quality == :backwards)
    == (Fit.of(drawn, model)?.quality != :good
      and Fit.of(drawn.reversed(), model)?.quality == :good)
}

// Returns the root mean square of the gaps between two pens that draw the curves in step.
pub fn distance_between(a: Curve, b: Curve) -> F64 {
  var total = 0.0
  for i, sample in a.samples { total += (sample - b.samples[i]).length_squared() }
  (total / F64(sample_count)).sqrt()
}

pub fn is_good(drawn: Curve, model: Curve) -> Bool {
  is_in_place(drawn, model)
    and allows_length(drawn.length, model.length)
    and has_form_of(drawn, model)
    and (has_details_of(drawn, model) or is_trace_of(drawn, model))
}

// Where a model doubles back, a trace that cuts one corner can seem to differ in these.
fn has_details_of(drawn: Curve, model: Curve) -> Bool {
  has_hooks_of(drawn, model) and has_body_of(drawn, model)
}

fn is_in_place(drawn: Curve, model: Curve) -> Bool {
  distance_between(drawn, model) <= max_good_distance
}

pub fn allows_length(drawn: F64, model: F64) -> Bool {
  min_length_share * model <= drawn <= max_length_share * model + length_margin
}

// The form is right if the model needn't turn far to lie on the drawing, and little difference is
// left.
fn has_form_of(drawn: Curve, model: Curve) -> Bool {
  overlay = Overlay.of(drawn.samples, model.samples)
  center = center_of(drawn.samples)
  var spread = 0.0, unexplained = 0.0
  for i, sample in drawn.samples {
    spread += (sample - center).length_squared()
    unexplained += (sample - overlay.samples[i]).length_squared()
  }

  radius = (spread / F64(sample_count)).sqrt()
  bend = (unexplained / F64(sample_count)).sqrt()
  share = if model.corners().size >= 2 { max_bend_share_with_two_corners } else { max_bend_share }
  overlay.slant <= max_slant + (slant_margin / model.length).atan()
    and bend <= bend_margin + share * radius
}
