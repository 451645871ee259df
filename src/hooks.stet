// Has every rule on hooks and flicks: which ends are hooks, whether a drawing has its model's, and
// what's left once they're set aside. Lengths are fractions of the cell.

import math { pi }
import vectors { Vec2 }
import ./curve {
  Corner, Curve, angle_between, min_corner_angle, sample_count, tip_length, turn_between,
}
import ./joints { Joint, joints_of }

// A longer last leg is part of the body, like the 竖 of a 横折.
const max_closing_hook = 0.18

// A narrow 横折 has a short first leg, so an opening hook has to be shorter still, or fold back.
const max_opening_hook = 0.1
const max_folded_opening_hook = 0.14
const min_fold = 110.0.to_radians()

const max_flick = tip_length / 2.0

// A careful child's hook can be this many times as long as the model's.
const max_hook_growth = 1.4

// Returns the length of the flick or hook that a model begins with, or 0 if it has none.
pub fn opening_hook(model: Curve) -> F64 {
  model.corners().last_where(corner => ends_opening_hook(corner, model))?.distance else 0.0
}

fn ends_opening_hook(corner: Corner, stroke: Curve) -> Bool {
  longest = if corner.turn > min_fold { max_folded_opening_hook } else { max_opening_hook }
  corner.distance < max_flick or corner.distance < min(longest, stroke.length / 3.0)
}

fn starts_closing_hook(at: F64, stroke: Curve) -> Bool {
  stroke.length - at < min(max_closing_hook, stroke.length / 3.0)
}

// A hook is too small to change a stroke's form much, but it tells 亅 from 丨. It takes three tests
// to judge one, since each catches a fault that the other two miss:
// - `has_tips_of` catches an end that points the wrong way, even if it's only a flick or a bend.
// - `has_side_of` catches a sharp hook's mirror image, which points almost the same way.
// - `has_same_turns` catches a hook that's left off or added, where the end leans to make up for
//   it.
pub fn has_hooks_of(drawn: Curve, model: Curve) -> Bool {
  if not has_tips_of(drawn, model) { return false }

  // The other two judge a closing hook, and an opening hook closes the reversed stroke.
  drawn_back = drawn.reversed()
  model_back = model.reversed()
  has_side_of(drawn, model)
    and has_side_of(drawn_back, model_back)
    and has_same_turns(drawn, model)
    and has_same_turns(drawn_back, model_back)
}

// ---- Which way each tip points in the cell ----

const max_tip_angle = 60.0.to_radians()

// A tip that folds back on itself goes almost nowhere, and then it's chance which way it points. So
// two tips also agree if they'd end this near each other.
const max_tip_gap = 0.01

fn has_tips_of(drawn: Curve, model: Curve) -> Bool {
  tips_agree(drawn.start_heading, model.start_heading)
    and tips_agree(drawn.end_heading, model.end_heading)
}

fn tips_agree(a: Vec2<F64>, b: Vec2<F64>) -> Bool {
  angle_between(a, b) <= max_tip_angle or (a - b).length() < max_tip_gap
}

// ---- Which side of its stem a closing hook is on ----

// A hook that ends closer than this to its stem is hidden in the ink, and isn't on either side.
const min_hook_gap = 0.01

fn has_side_of(drawn: Curve, model: Curve) -> Bool {
  // Most models never double back, and then the slower test isn't needed.
  end = model.samples[sample_count - 1]
  if model.samples.all(sample => (end - sample).dot(model.end_heading) >= 0.0) { return true }

  drawn_winding = winding_of(drawn) else return true
  model_winding = winding_of(model) else return true
  (drawn_winding - model_winding).abs() <= pi
}

// Returns the angle through which the curve winds around its own end, which is positive for a
// clockwise hook. Returns none if it ends on itself. The first quarter is left out, since it's
// chance which way a ring such as 〇 passes its start.
fn winding_of(curve: Curve) -> F64? {
  last = sample_count - 1
  var total = 0.0, later = curve.end_heading
  for i in reverse sample_count / 4..last {
    if curve.length * F64(last - i) / F64(last) <= tip_length { continue }
    earlier = curve.samples[last] - curve.samples[i]
    if closest_approach(earlier, later) < min_hook_gap { return none }
    total += turn_between(earlier, later)
    later = earlier
  }

  total
}

// Returns how near the line from `a` to `b` comes to the origin.
fn closest_approach(a: Vec2<F64>, b: Vec2<F64>) -> F64 {
  a.mix(b, (a.dot(a - b) / (a - b).length_squared()).clamp(0.0, 1.0)).length()
}

// ---- How far a closing hook turns from its own stem ----

// A waver may turn this far from a stem that's two tips long, and a hook has to turn further.
const max_waver_turn = 55.0.to_radians()

// A careful copy of a blunt hook can turn this much less, though that's too little to be a hook.
const max_blunting = 30.0.to_radians()

// A careful copy of a small hook can be this share of its length, though that's only a flick.
const min_hook_share = 0.55

// A hook that's added to the drawing is one that the model, taken as a copy of it, has left off.
fn has_same_turns(drawn: Curve, model: Curve) -> Bool {
  has_closing_hooks_of(drawn, model) and has_closing_hooks_of(model, drawn)
}

// There can be more than one, as the foot of a narrow 竖弯钩 is short enough to be a hook too.
fn has_closing_hooks_of(drawn: Curve, model: Curve) -> Bool {
  if not model.corners().any(corner => starts_closing_hook(corner.distance, model)) { return true }

  var end = Joint { model: model.length, drawn: drawn.length }
  for start in reverse joints_of(drawn, model) {
    if not starts_closing_hook(start.model, model) { break }
    turn = hook_turn(model, start.model, end.model) else continue
    if not copies_hook(drawn, start, end, turn, drawn.length / model.length) { return false }
    end = start
  }

  true
}

// Returns how far a hook turns, which is positive if it's clockwise, or none if it isn't a hook.
fn hook_turn(curve: Curve, start: F64, end: F64) -> F64? {
  near = try turns_into(curve, start, end, tip_length).min_by(turn => turn.abs())

  // A waver turns as sharply as a hook from its last tooth, but not from a longer stem.
  is_hook = near.abs() > min_corner_angle
    and turns_into(curve, start, end, 2.0 * tip_length).all(turn => turn.abs() > max_waver_turn)
  if is_hook { near } else { none }
}

// `turn` is that of the model's hook, and `scale` is the drawing's size compared with the model's.
fn copies_hook(drawn: Curve, start: Joint, end: Joint, turn: F64, scale: F64) -> Bool {
  length = end.drawn - start.drawn
  model_length = end.model - start.model
  if length < min(max_flick, min_hook_share * scale * model_length) { return false }

  // A blunt turn that's a long way from the end is just a last leg that leans.
  is_short = length <= max(max_closing_hook, max_hook_growth * model_length)
  needed = if is_short {
    min(min_corner_angle, turn.abs() - max_blunting)
  } else {
    min_corner_angle
  }

  // A rounded corner hides some of the turn from a short stem.
  turns =
    [1.0, 2.0, 3.0].flat_map(tips => turns_into(drawn, start.drawn, end.drawn, tips * tip_length))

  // The side of a hook that folds back is left to `has_side_of`.
  turns.any(other => other.abs() > min_fold or (other * turn > 0.0 and other.abs() >= needed))
}

// Returns the angles from a stem to the whole hook between `start` and `end`, and to its tip.
fn turns_into(curve: Curve, start: F64, end: F64, stem_length: F64) -> List<F64> {
  stem = curve.chord(start - stem_length, start)
  [start, end - tip_length].map(from => turn_between(stem, curve.chord(from, end)))
}

// ---- What's left without the hooks ----

// A stretch is straight if its ends are over this share of its length apart.
const min_straightness = 0.97

// A model's corners, and where a drawing turns them, sorted into those of the hooks and of the
// body.
pub type Body {
  // Where the opening hook ends, or the stroke's start if the model has none.
  opening: Joint,
  pub readonly corners: List<Joint>,
  // Where the closing hook starts, or the stroke's end if the model has none.
  closing: Joint,
}

pub fn Body.of(drawn: Curve, model: Curve) -> Body {
  hook = opening_hook(model)
  joints = joints_of(drawn, model)
  later = joints.filter(joint => joint.model > hook)
  corners = later.filter(joint => not starts_closing_hook(joint.model, model))
  opening = joints.last_where(joint => joint.model <= hook) else Joint { model: 0.0, drawn: 0.0 }
  closing = later.get(corners.size) else Joint { model: model.length, drawn: drawn.length }
  Body { opening, corners, closing }
}

// Returns where the body starts, after any hook or flick.
pub fn Body.start(self, drawn: Curve, model: Curve) -> Joint {
  first_leg = @corners.first()?.drawn else drawn.length
  Joint { ..@opening, drawn: drawn_hook(drawn, model.length, @opening, first_leg) }
}

// Returns where the body ends. A closing hook is the opening hook of the reversed drawing, so it's
// measured back from the stroke's end, and so is the last leg.
pub fn Body.end(self, drawn: Curve, model: Curve) -> Joint {
  from_end = Joint { model: model.length - @closing.model, drawn: drawn.length - @closing.drawn }
  last_leg = drawn.length - (@corners.last()?.drawn else 0.0)
  hook = drawn_hook(drawn.reversed(), model.length, from_end, last_leg)
  Joint { ..@closing, drawn: drawn.length - hook }
}

// Returns how much of a drawing's start is a hook or a flick. `hook` is where the model's ends, and
// `leg` is how far the drawing goes before it turns a corner of the model's body, or stops.
fn drawn_hook(drawn: Curve, model_length: F64, hook: Joint, leg: F64) -> F64 {
  third = leg / 3.0
  if hook.model < max_flick {
    flick = drawn.corners().last_where(corner => corner.distance < min(tip_length, third))
    return flick?.distance else 0.0
  }

  // A hook that's very blunt isn't found, and the steep side of a bow can be taken for part of one.
  at = hook.drawn
  turn = turn_between(drawn.chord(max(at - max_flick, 0.0), at), drawn.chord(at, at + max_flick))
  is_straight = drawn.chord(0.0, at).length() > min_straightness * at
  is_found = turn.abs() > min_corner_angle / 2.0
    and (at <= max_hook_growth * hook.model or (at <= third and is_straight))
  if is_found { at } else { hook.model * drawn.length / model_length }
}
