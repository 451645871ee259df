// Finds where a drawing turns each of its model's corners. Lengths are fractions of the cell.

import vectors { Vec2 }
import ./curve { Curve, tip_length }

// A drawing is followed in this many equal steps.
const step_count = 128

// The same place on a model and on a drawing of it, as a distance along each.
pub data Joint { model: F64, drawn: F64 }

// A model's leg may curve, so it's cut into short stretches that each have one heading. `leg` is
// how many corners come before it.
data Stretch { heading: Vec2<F64>, leg: Int }

// Returns a joint for each corner. The drawing's steps are shared out among the model's stretches,
// in order, so that it goes as far as it can in their headings. That needs no corner in the
// drawing, whose own may be rounded, missing or too close together to tell apart. A leg that the
// drawing leaves out gets no steps.
pub fn joints_of(drawn: Curve, model: Curve) -> List<Joint> {
  corners = model.corners().map(corner => corner.distance)
  if corners.is_empty() { return [] }

  step = drawn.length / F64(step_count)
  steps = List.filled_by(step_count, i => drawn.chord(step * F64(i), step * F64(i + 1)))
  legs = legs_taken(steps, stretches_of(model, corners))
  var joints = List<Joint>()
  for i, corner in corners {
    joints.push(Joint { model: corner, drawn: step * F64(legs.count(leg => leg <= i)) })
  }

  joints
}

fn stretches_of(model: Curve, corners: [F64]) -> List<Stretch> {
  var stretches = List<Stretch>(), from = 0.0
  for leg, to in corners + [model.length] {
    count = ((to - from) / tip_length).ceil().to_int_clamped(1, step_count)
    length = (to - from) / F64(count)
    for i in 0..count {
      chord = model.chord(from + length * F64(i), from + length * F64(i + 1))
      stretches.push(Stretch { heading: chord.normalize_or_zero(), leg })
    }

    from = to
  }

  stretches
}

// Returns the leg that each step belongs to, from the last step to the first.
fn legs_taken(steps: [Vec2<F64>], stretches: [Stretch]) -> List<Int> {
  // Each row has how far the drawing can have gone, if that step is on each of the stretches.
  var rows = List<List<F64>>(), row = List.filled(stretches.size, 0.0)
  for step in steps {
    var best = -F64.infinity()
    for i, stretch in stretches {
      best = max(best, row[i])
      row[i] = best + step.dot(stretch.heading)
    }

    rows.push(row)
  }

  var legs = List<Int>(), open = stretches.size
  for progress in reverse rows {
    taken = progress.first_items(open).find_max_by(gone => gone) else break
    legs.push(stretches[taken].leg)
    open = taken + 1
  }

  legs
}
