// Judges the curve and the corners of a stroke's body, which is what's left without its hooks.
// Lengths are fractions of the cell.

import ./curve { Curve, angle_between, sample_count }
import ./hooks { Body }
import ./joints { Joint }
import ./overlay { Overlay, bow_of, sway_between, width_of }

// The limit on form in fit.stet grows with the stroke, to leave room for corners that are a little
// out of place. That's too loose to tell 竖 from 竖撇, or 横折 from an arc, so each leg and corner
// is judged here.
pub fn has_body_of(drawn: Curve, model: Curve) -> Bool {
  legs = legs_of(drawn, model)
  if not legs.all(keeps_bow) { return false }
  if legs is [only] { return has_curve(only, drawn.length / model.length) }
  legs.all(is_steady)
    and (every i in 1..legs.size { has_corner(legs[i - 1], legs[i]) })
    and every i in 1..legs.size - 1 { has_slant(legs[i]) }
}

// ---- Curve ----

// A stroke with no corner has to stay within a band this wide along its model.
const curve_band = 0.055

// A small drawing's band is this, times the square root of its size, if that's narrower.
const small_curve_band = 0.06

// A drawing that's flatter than its model gets up to this much more, as it nears the model's bow.
const bow_allowance = 0.03

// `scale` is the drawing's size compared with the model's.
fn has_curve(body: Leg, scale: F64) -> Bool {
  // Shrinking the model to a small drawing flattens its curve, so the limit has to shrink too. The
  // hand strays as far as ever, so it doesn't shrink in full.
  band = min(curve_band, small_curve_band * scale.sqrt())
  width_of(sway_between(body.drawn.samples, body.model.samples)) <= band
}

// A small drawing has room for a hand that strays, and a bow that's left out could hide in that. So
// one that's flatter than its model is also judged at the model's size, and the more strictly the
// less of the bow it has.
fn keeps_bow(leg: Leg) -> Bool {
  scale = leg.drawn.length / leg.model.length
  (drawn, model) = (bow_of(leg.drawn) / scale, bow_of(leg.model))
  if drawn >= model { return true }
  sway = width_of(sway_between(leg.drawn.samples, leg.model.samples))
  sway / scale <= curve_band + bow_allowance * drawn / model
}

// ---- Corners ----

// A leg has to stay within a band that's this share of its length, within the limits below. A short
// leg has less room, since the end of a zigzag there can pass for part of the next leg.
const leg_band_share = 0.23
const min_leg_band = 0.05
const max_leg_band = 0.075

// A leg between two corners may slant this much, plus the angle that moves its end this far.
const max_leg_slant = 25.0.to_radians()
const leg_slant_margin = 0.03

// A right angle may be rounded off until the drawing passes this far inside it.
const max_rounding = 0.085

// A corner's turn is measured over this length on each side, or over its shorter leg.
const corner_reach = 0.25

// A leg's band is wider than a plain stroke's, since it has to hold a rounded corner too. It runs
// from one end of the leg to the other, as a slant would take up much of a zigzag.
fn is_steady(leg: Leg) -> Bool {
  var sway = sway_between(leg.drawn.samples, leg.model.samples)
  drift = (sway[sample_count - 1] - sway[0]) / F64(sample_count - 1)
  for i, edit aside in sway { aside -= drift * F64(i) }
  width_of(sway) <= (leg_band_share * leg.model.length).clamp(min_leg_band, max_leg_band)
}

// If both ends of a zigzag pass for parts of other legs, what's left of it is straight but aslant.
fn has_slant(leg: Leg) -> Bool {
  Overlay.of(leg.drawn.samples, leg.model.samples).slant
    <= max_leg_slant + (leg_slant_margin / leg.model.length).atan()
}

// A rounded corner turns less than a sharp one, between places that are a fixed way along its legs.
// The angle that's lost, times that reach, is about √2 times how far inside a right angle it
// passes.
fn has_corner(before: Leg, after: Leg) -> Bool {
  reach = min(corner_reach, min(before.model.length, after.model.length))
  lost = turn_from(before.model, after.model, reach) - turn_from(before.drawn, after.drawn, reach)
  lost * reach / 2.0.sqrt() <= max_rounding
}

fn turn_from(before: Curve, after: Curve, reach: F64) -> F64 {
  incoming = before.chord(max(before.length - reach, 0.0), before.length)
  angle_between(incoming, after.chord(0.0, min(reach, after.length)))
}

// ---- Cutting the body into legs ----

// A ring such as 〇 may pass its start on either side, so only this share of it is judged.
const ring_share = 0.9

// What lies between two of a model's corners or ends, and the same part of a drawing.
data Leg { drawn: Curve, model: Curve }

// Leaves out the hooks and flicks. There's just one leg if the model has no other corner.
fn legs_of(drawn: Curve, model: Curve) -> List<Leg> {
  body = Body.of(drawn, model)
  if body.corners.is_empty() and is_ring(model) {
    end = Joint { model: ring_share * model.length, drawn: ring_share * drawn.length }
    return [leg_between(drawn, model, Joint { model: 0.0, drawn: 0.0 }, end)]
  }

  var legs = List<Leg>(), from = body.start(drawn, model)
  for to in body.corners + [body.end(drawn, model)] {
    legs.push(leg_between(drawn, model, from, to))
    from = to
  }

  legs
}

// A ring ends within a tenth of its length of its start.
fn is_ring(stroke: Curve) -> Bool {
  (stroke.samples[sample_count - 1] - stroke.samples[0]).length() < stroke.length / 10.0
}

fn leg_between(drawn: Curve, model: Curve, start: Joint, end: Joint) -> Leg {
  Leg {
    drawn: without_slivers(drawn, start.drawn, end.drawn),
    model: without_slivers(model, start.model, end.model),
  }
}

// This takes a sliver more off each end, where the pen may already be turning.
fn without_slivers(curve: Curve, start: F64, end: F64) -> Curve {
  sliver = (end - start) / 80.0
  curve.part(start + sliver, end - sliver)
}
