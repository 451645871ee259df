// Tells whether a drawing runs along its model's own line.

import ./curve { Curve, min_step }

// Both curves are followed in strides of this length.
const stride = min_step / 4.0

// Says whether two pens could draw the curves from start to end, each at its own speed, and never
// be further apart than a pen trembles.
pub fn is_trace_of(drawn: Curve, model: Curve) -> Bool {
  last = stride_count(model)

  // These are the places on the model, in order, that its pen can have reached.
  var reached: List<Int> = [0]
  for i in 0..=stride_count(drawn) {
    place = drawn.at(stride * F64(i))
    var next = List<Int>()
    for from in reached {
      if next.last() is some(furthest) and furthest >= from { continue }
      for at in from..=last {
        is_near = (model.at(stride * F64(at)) - place).length() <= min_step
        if is_near { next.push(at) } else if at > from { break }
      }
    }

    if next.is_empty() { return false }
    reached = next
  }

  reached.has(last)
}

fn stride_count(curve: Curve) -> Int {
  (curve.length / stride).round().to_int_clamped(0, Int.max_value())
}
