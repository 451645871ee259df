// Cuts a stroke's body into legs at its corners. Lengths are fractions of the cell.

import ./curve { Curve, sample_count }
import ./hooks { Body }
import ./joints { Joint }

// What lies between two of a model's corners or ends, and the same part of a drawing.
pub data Leg { drawn: Curve, model: Curve }

// Leaves out the hooks and flicks. There's just one leg if the model has no other corner.
pub fn legs_of(drawn: Curve, model: Curve) -> List<Leg> {
  body = Body.of(drawn, model)

  // A ring such as 〇 may pass its start on either side, so its end is left aside like a hook.
  if body.corners.is_empty() and is_ring(model) {
    end = Joint { model: 0.9 * model.length, drawn: 0.9 * drawn.length }
    return [between(drawn, model, Joint { model: 0.0, drawn: 0.0 }, end)]
  }

  var legs = List<Leg>(), from = body.start(drawn, model)
  for to in body.corners + [body.end(drawn, model)] {
    legs.push(between(drawn, model, from, to))
    from = to
  }

  legs
}

fn is_ring(stroke: Curve) -> Bool {
  (stroke.samples[sample_count - 1] - stroke.samples[0]).length() < stroke.length / 10.0
}

fn between(drawn: Curve, model: Curve, start: Joint, end: Joint) -> Leg {
  Leg {
    drawn: without_slivers(drawn, start.drawn, end.drawn),
    model: without_slivers(model, start.model, end.model),
  }
}

// This takes a sliver more off each end, where the pen may already be turning.
fn without_slivers(curve: Curve, start: F64, end: F64) -> Curve {
  sliver = (end - start) / 80.0
  curve.part(start + sliver, end - sliver)
}
