// Tells whether a drawing has its model's hooks, and no others. Lengths are fractions of the cell.

import ./body { max_closing_hook, max_flick, max_hook_growth, min_fold, starts_closing_hook }
import ./curve { Curve, min_corner_angle, tip_length, turn_between }
import ./joints { Joint, joints_of }

const max_waver_turn = 55.0.to_radians()

// A careful copy of a blunt hook can turn this much less, though that's too little to be a hook.
const max_blunting = 30.0.to_radians()

// A careful copy of a small hook can be this share of its length, though that's only a flick.
const min_hook_share = 0.55

// Each hook is measured against its own stem, so it makes no difference how the stroke leans.
pub fn has_same_hooks(drawn: Curve, model: Curve) -> Bool {
  ends_alike(drawn, model) and ends_alike(drawn.reversed(), model.reversed())
}

// A hook that's added to the drawing is one that the model, taken as a copy of it, has left off.
fn ends_alike(drawn: Curve, model: Curve) -> Bool {
  has_closing_hooks_of(drawn, model) and has_closing_hooks_of(model, drawn)
}

// There can be more than one, as the foot of a narrow 竖弯钩 is short enough to be a hook too.
fn has_closing_hooks_of(drawn: Curve, model: Curve) -> Bool {
  if not model.corners().any(corner => starts_closing_hook(corner.distance, model)) { return true }

  var end = Joint { model: model.length, drawn: drawn.length }
  for start in reverse joints_of(drawn, model) {
    if not starts_closing_hook(start.model, model) { break }
    turn = hook_turn(model, start.model, end.model) else continue
    if not copies_hook(drawn, start, end, turn, drawn.length / model.length) { return false }
    end = start
  }

  true
}

// Returns how far a hook turns, which is positive if it's clockwise, or none if it isn't a hook.
fn hook_turn(curve: Curve, start: F64, end: F64) -> F64? {
  near = try turns_into(curve, start, end, tip_length).min_by(turn => turn.abs())

  // A waver turns as sharply as a hook from its last tooth, but not from a longer stem.
  is_hook = near.abs() > min_corner_angle
    and turns_into(curve, start, end, 2.0 * tip_length).all(turn => turn.abs() > max_waver_turn)
  if is_hook { near } else { none }
}

// `turn` is that of the model's hook, and `scale` is the drawing's size compared with the model's.
fn copies_hook(drawn: Curve, start: Joint, end: Joint, turn: F64, scale: F64) -> Bool {
  length = end.drawn - start.drawn
  model_length = end.model - start.model
  if length < min(max_flick, min_hook_share * scale * model_length) { return false }

  // A blunt turn that's a long way from the end is just a last leg that leans.
  is_short = length <= max(max_closing_hook, max_hook_growth * model_length)
  needed = if is_short {
    min(min_corner_angle, turn.abs() - max_blunting)
  } else {
    min_corner_angle
  }

  // A rounded corner hides some of the turn from a short stem.
  turns =
    [1.0, 2.0, 3.0].flat_map(tips => turns_into(drawn, start.drawn, end.drawn, tips * tip_length))

  // The side of a hook that folds back is judged by how it winds.
  turns.any(other => other.abs() > min_fold or (other * turn > 0.0 and other.abs() >= needed))
}

// Returns the angles from a stem to the whole hook between `start` and `end`, and to its tip.
fn turns_into(curve: Curve, start: F64, end: F64, stem_length: F64) -> List<F64> {
  stem = curve.chord(start - stem_length, start)
  [start, end - tip_length].map(from => turn_between(stem, curve.chord(from, end)))
}
