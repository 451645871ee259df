// Lays a model on a drawing, and measures how they differ. It has no limits of its own.

import vectors { Vec2, vec2 }
import ./curve { Curve, Samples, sample_count }

// A model that's been moved, turned and scaled to lie as close to a drawing as it can (a Procrustes
// fit). `slant` is how far it was turned.
pub data Overlay { samples: Samples, slant: F64 }

pub fn Overlay.of(drawn: Samples, model: Samples) -> Overlay {
  drawn_center = center_of(drawn)
  model_center = center_of(model)
  var along = 0.0, across = 0.0, model_spread = 0.0
  for i, sample in drawn {
    d = sample - drawn_center
    m = model[i] - model_center
    along += m.dot(d)
    across += m.cross(d)
    model_spread += m.length_squared()
  }

  var samples = model
  for edit sample in samples {
    m = sample - model_center
    sample = drawn_center + (m * along + m.perpendicular() * across) / model_spread
  }

  Overlay { samples, slant: across.atan2(along).abs() }
}

pub fn center_of(samples: Samples) -> Vec2<F64> {
  var total = Vec2<F64>.zero()
  for sample in samples { total += sample }
  total / F64(sample_count)
}

// How far each of a drawing's samples is to one side of its model.
pub type Sway = [F64; sample_count]

pub fn sway_between(drawn: Samples, model: Samples) -> Sway {
  laid = Overlay.of(drawn, model).samples

  // One pen can get ahead of the other without leaving the line. That would pull the overlay off
  // center, so each of the model's samples slides along until it's abreast of the drawing's.
  var headings = [Vec2<F64>.zero(); sample_count], abreast = copy laid
  for i, sample in drawn {
    headings[i] = (laid[min(i + 1, sample_count - 1)] - laid[max(i - 1, 0)]).normalize_or_zero()
    abreast[i] += headings[i] * headings[i].dot(sample - laid[i])
  }

  var sway = [0.0; sample_count]
  for i, sample in Overlay.of(drawn, abreast).samples {
    sway[i] = headings[i].cross(drawn[i] - sample)
  }

  sway
}

// Returns how wide a band along the model the drawing takes up. That's the depth of a bow, and
// twice what a zigzag strays either way.
pub fn width_of(sway: Sway) -> F64 {
  var left = sway[0], right = sway[0]
  for aside in sway {
    left = min(left, aside)
    right = max(right, aside)
  }

  right - left
}

// Returns how wide a band along a straight line the curve takes up.
pub fn bow_of(curve: Curve) -> F64 {
  var straight = curve.samples
  for i, edit sample in straight { sample = vec2(F64(i), 0.0) }
  width_of(sway_between(curve.samples, straight))
}
