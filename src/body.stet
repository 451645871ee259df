// Tells a stroke's body from the hooks and flicks at its ends, and cuts it into legs at its
// corners. Lengths are fractions of the cell.

import ./curve { Corner, Curve, min_corner_angle, sample_count, tip_length, turn_between }
import ./joints { Joint, joints_of }

// A longer last leg is part of the body, like the 竖 of a 横折.
pub const max_closing_hook = 0.18

// A narrow 横折 has a short first leg, so an opening hook has to be shorter still, or fold back.
const max_opening_hook = 0.1
const max_folded_opening_hook = 0.14
pub const min_fold = 110.0.to_radians()

pub const max_flick = tip_length / 2.0

// A careful child's hook can be this many times as long as the model's.
pub const max_hook_growth = 1.4

// Returns the length of the flick or hook that a model begins with, or 0 if it has none.
pub fn opening_hook(model: Curve) -> F64 {
  model.corners().last_where(corner => ends_opening_hook(corner, model))?.distance else 0.0
}

fn ends_opening_hook(corner: Corner, stroke: Curve) -> Bool {
  longest = if corner.turn > min_fold { max_folded_opening_hook } else { max_opening_hook }
  corner.distance < max_flick or corner.distance < min(longest, stroke.length / 3.0)
}

pub fn starts_closing_hook(at: F64, stroke: Curve) -> Bool {
  stroke.length - at < min(max_closing_hook, stroke.length / 3.0)
}

// What lies between two of a model's corners or ends, and the same part of a drawing.
pub data Leg { drawn: Curve, model: Curve }

// Leaves out the hooks and flicks. There's just one leg if the model has no other corner.
pub fn legs_of(drawn: Curve, model: Curve) -> List<Leg> {
  opening = opening_hook(model)
  joints = joints_of(drawn, model)
  later = joints.filter(joint => joint.model > opening)
  corners = later.filter(joint => not starts_closing_hook(joint.model, model))
  origin = Joint { model: 0.0, drawn: 0.0 }
  tip = Joint { model: model.length, drawn: drawn.length }

  // A ring such as 〇 may pass its start on either side, so its end is left aside like a hook.
  if corners.is_empty() and is_ring(model) {
    return [between(drawn, model, origin, Joint { model: 0.9 * tip.model, drawn: 0.9 * tip.drawn })]
  }

  first = joints.last_where(joint => joint.model <= opening) else origin
  last = later.get(corners.size) else tip
  closing = Joint { model: tip.model - last.model, drawn: tip.drawn - last.drawn }
  first_leg = (corners.first() else tip).drawn
  last_leg = tip.drawn - (corners.last() else origin).drawn
  start = Joint { ..first, drawn: drawn_hook(drawn, model, first, first_leg) }
  end = Joint { ..last, drawn: tip.drawn - drawn_hook(drawn.reversed(), model, closing, last_leg) }

  var legs = List<Leg>(), from = start
  for to in corners + [end] {
    legs.push(between(drawn, model, from, to))
    from = to
  }

  legs
}

fn is_ring(stroke: Curve) -> Bool {
  (stroke.samples[sample_count - 1] - stroke.samples[0]).length() < stroke.length / 10.0
}

// Returns how much of a drawing's start is a hook or a flick. `hook` is where the model's ends, and
// `leg` is how far the drawing goes before it turns a corner of the model's body, or stops.
fn drawn_hook(drawn: Curve, model: Curve, hook: Joint, leg: F64) -> F64 {
  third = leg / 3.0
  if hook.model < max_flick {
    flick = drawn.corners().last_where(corner => corner.distance < min(tip_length, third))
    return flick?.distance else 0.0
  }

  // A hook that's very blunt isn't found, and the steep side of a bow can be taken for part of one.
  at = hook.drawn
  turn = turn_between(drawn.chord(max(at - max_flick, 0.0), at), drawn.chord(at, at + max_flick))
  is_straight = drawn.chord(0.0, at).length() > 0.97 * at
  is_found = turn.abs() > min_corner_angle / 2.0
    and (at <= max_hook_growth * hook.model or (at <= third and is_straight))
  if is_found { at } else { hook.model * drawn.length / model.length }
}

fn between(drawn: Curve, model: Curve, start: Joint, end: Joint) -> Leg {
  Leg {
    drawn: without_slivers(drawn, start.drawn, end.drawn),
    model: without_slivers(model, start.model, end.model),
  }
}

// This takes a sliver more off each end, where the pen may already be turning.
fn without_slivers(curve: Curve, start: F64, end: F64) -> Curve {
  sliver = (end - start) / 80.0
  curve.part(start + sliver, end - sliver)
}
