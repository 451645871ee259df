// Judges one drawn stroke against one model stroke. Lengths are fractions of the cell's side.

import ./body { Leg, legs_of }
import ./curve { Curve, angle_between, sample_count }
import ./hooks { has_hooks_of }
import ./overlay { Overlay, bow_of, center_of, sway_between, width_of }
import ./tracing { is_trace_of }

// These go from best to worst.
pub type Quality = good | backwards | misshapen

pub data Fit { quality: Quality, distance: F64 }

pub const max_good_distance = 0.13

// A drawing that's further than this from a model isn't an attempt at it.
const max_attempt_distance = 0.22

// Returns none if the drawing is too far from the model to be an attempt at it.
pub fn Fit.of(drawn: Curve, model: Curve) -> Fit? {
  spec forward_gap = distance_between(drawn, model)
  spec backward_gap = distance_between(drawn.reversed(), model)

  // Nothing passes far from its model, and a drawing that's near one is an attempt at it.
  claim match result {
    some(Fit { quality: :good, distance }) => distance == forward_gap and distance <= 0.13
    some(Fit { quality: :backwards, distance }) => distance == backward_gap and distance <= 0.13
    some(Fit { quality: :misshapen, distance }) =>
      distance == min(forward_gap, backward_gap) and distance <= 0.22
    none => not (min(forward_gap, backward_gap) <= 0.22)
  }

  claim (result?.quality == :good) == is_good(drawn, model)
  claim (result?.quality == :backwards)
    == (not is_good(drawn, model) and is_good(drawn.reversed(), model))

  reversed = drawn.reversed()
  ahead = distance_between(drawn, model)
  behind = distance_between(reversed, model)
  if is_good(drawn, model) { return Fit { quality: :good, distance: ahead } }
  if is_good(reversed, model) { return Fit { quality: :backwards, distance: behind } }

  distance = min(ahead, behind)
  if distance <= max_attempt_distance { Fit { quality: :misshapen, distance } } else { none }
}

// A child is told to draw from the other end just when that would have made the stroke good.
pub proof fn backwards_means_good_when_reversed(drawn: Curve, model: Curve) {
  claim (Fit.of(drawn, model)?.quality == :backwards)
    == (Fit.of(drawn, model)?.quality != :good
      and Fit.of(drawn.reversed(), model)?.quality == :good)
}

// Returns the root mean square of the gaps between two pens that draw the curves in step.
pub fn distance_between(a: Curve, b: Curve) -> F64 {
  var total = 0.0
  for i, sample in a.samples { total += (sample - b.samples[i]).length_squared() }
  (total / F64(sample_count)).sqrt()
}

// Some of these tolerances have a fixed part as well as a proportional one, because a child's hand
// strays about as far on a dot as on a long stroke.
pub fn is_good(drawn: Curve, model: Curve) -> Bool {
  is_in_place(drawn, model)
    and allows_length(drawn.length, model.length)
    and has_form_of(drawn, model)
    and (has_details_of(drawn, model) or is_trace_of(drawn, model))
}

// Where a model doubles back, a trace that cuts one corner can seem to differ in these.
fn has_details_of(drawn: Curve, model: Curve) -> Bool {
  has_hooks_of(drawn, model) and has_body_of(drawn, model)
}

fn is_in_place(drawn: Curve, model: Curve) -> Bool {
  distance_between(drawn, model) <= max_good_distance
}

pub fn allows_length(drawn: F64, model: F64) -> Bool { 0.5 * model <= drawn <= 1.4 * model + 0.05 }

// The form is right if the model needn't turn far to lie on the drawing, and little difference is
// left.
fn has_form_of(drawn: Curve, model: Curve) -> Bool {
  overlay = Overlay.of(drawn.samples, model.samples)
  center = center_of(drawn.samples)
  var spread = 0.0, unexplained = 0.0
  for i, sample in drawn.samples {
    spread += (sample - center).length_squared()
    unexplained += (sample - overlay.samples[i]).length_squared()
  }

  max_slant = 16.0.to_radians() + (0.03 / model.length).atan()

  // Between two corners, legs that are too long and too short put the pens further out of step.
  share = if model.corners().size >= 2 { 0.22 } else { 0.2 }
  max_bend = 0.008 + share * (spread / F64(sample_count)).sqrt()
  overlay.slant <= max_slant and (unexplained / F64(sample_count)).sqrt() <= max_bend
}

// The limit on form grows with the stroke, to leave room for corners that are a little out of
// place. That's too loose to tell 竖 from 竖撇, or 横折 from an arc, so each leg and corner is
// judged.
fn has_body_of(drawn: Curve, model: Curve) -> Bool {
  legs = legs_of(drawn, model)
  if not legs.all(keeps_bow) { return false }
  if legs is [only] { return has_curve(only, drawn.length / model.length) }
  legs.all(is_steady)
    and (every i in 1..legs.size { has_corner(legs[i - 1], legs[i]) })
    and every i in 1..legs.size - 1 { has_slant(legs[i]) }
}

// `scale` is the drawing's size compared with the model's.
fn has_curve(body: Leg, scale: F64) -> Bool {
  // Shrinking the model to a small drawing flattens its curve, so the limit has to shrink too. The
  // hand strays as far as ever, so it doesn't shrink in full.
  width_of(sway_between(body.drawn.samples, body.model.samples)) <= min(0.055, 0.06 * scale.sqrt())
}

// A small drawing has room for a hand that strays, and a bow that's left out could hide in that. So
// one that's flatter than its model is also judged at the model's size, and the more strictly the
// less of the bow it has.
fn keeps_bow(leg: Leg) -> Bool {
  scale = leg.drawn.length / leg.model.length
  (drawn, model) = (bow_of(leg.drawn) / scale, bow_of(leg.model))
  if drawn >= model { return true }
  sway = width_of(sway_between(leg.drawn.samples, leg.model.samples))
  sway / scale <= 0.055 + 0.03 * drawn / model
}

// A leg's band is wider than a plain stroke's, since it has to hold a rounded corner too. It runs
// from one end of the leg to the other, as a slant would take up much of a zigzag.
fn is_steady(leg: Leg) -> Bool {
  var sway = sway_between(leg.drawn.samples, leg.model.samples)
  drift = (sway[sample_count - 1] - sway[0]) / F64(sample_count - 1)
  for i, edit aside in sway { aside -= drift * F64(i) }

  // A short leg has less room, since the end of a zigzag there can pass for part of the next leg.
  width_of(sway) <= (0.23 * leg.model.length).clamp(0.05, 0.075)
}

// If both ends of a zigzag pass for parts of other legs, what's left of it is straight but aslant.
fn has_slant(leg: Leg) -> Bool {
  Overlay.of(leg.drawn.samples, leg.model.samples).slant
    <= 25.0.to_radians() + (0.03 / leg.model.length).atan()
}

// A rounded corner turns less than a sharp one, between places that are a fixed way along its legs.
// The angle that's lost, times that reach, is about √2 times how far inside a right angle it
// passes.
fn has_corner(before: Leg, after: Leg) -> Bool {
  reach = min(0.25, min(before.model.length, after.model.length))
  lost = turn_from(before.model, after.model, reach) - turn_from(before.drawn, after.drawn, reach)
  lost * reach / 2.0.sqrt() <= 0.085
}

fn turn_from(before: Curve, after: Curve, reach: F64) -> F64 {
  incoming = before.chord(max(before.length - reach, 0.0), before.length)
  angle_between(incoming, after.chord(0.0, min(reach, after.length)))
}
