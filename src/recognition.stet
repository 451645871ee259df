// Decides which of a character's strokes a drawing is meant to be.

import ./beginning { beginning_distance }
import ./curve { Curve }
import ./fit { Fit, Quality, distance_between }

// The model stroke that a drawing is meant to be, and how well it's drawn.
pub data Match { stroke: Size, quality: Quality }

// A beginning that's no more than this nearer than a whole model ties with it. It can gain almost
// that much just by where it stops, such as a hair past its corner.
const tie_margin = 0.0005

// Returns the stroke with the nearest whole or beginning that the drawing has the shape of, or
// failing that, the nearest that it's an attempt at. This mustn't favor the stroke that's due, or
// the wrong one of two parallel strokes would pass for the right one.
pub fn recognize(drawn: Curve, models: [Curve]) -> Match? {
  claim if result is some(found) { found.stroke < models.size }
  claim (result is none) == every model in models {
    Fit.of(drawn, model) is none and beginning_distance(drawn, model) is none
  }

  // No other stroke is a better match than the one that's named, as a whole or by its beginning.
  claim if result is some(found) {
    wins_as_whole(drawn, models, found) or wins_as_beginning(drawn, models, found)
  }

  // The next two say that part of one stroke is never credited as another that's further off, or
  // blamed on the order. If the drawing wouldn't pass for all of that stroke, the one that's named
  // has to be as near as a whole.
  claim if result is some(Match { stroke, quality: :good }) {
    every rival in models {
      if Fit.of(drawn, rival)?.quality != :good and beginning_distance(drawn, rival) is some(part) {
        distance_between(drawn, models[stroke]) <= part + 0.0005
      }
    }
  }

  // If it would pass for that stroke too, it may be a short copy of either. Then it's also enough
  // for the named stroke's own beginning to be as near.
  claim if result is some(Match { stroke, quality: :good }) {
    every rival in models {
      if Fit.of(drawn, rival)?.quality == :good and beginning_distance(drawn, rival) is some(part) {
        distance_between(drawn, models[stroke]) <= part + 0.0005
          or (beginning_distance(drawn, models[stroke]) is some(own) and own <= part + 0.0005)
      }
    }
  }

  whole = best_whole(drawn, models)
  if whole is some((stroke, fit)) and holds_off_beginnings(drawn, models, stroke, fit) {
    proof ties_with_itself(beginning_distance(drawn, models[stroke]) else 0.0)
    return Match { stroke, quality: fit.quality }
  }

  (stroke, _) = try nearest_beginning(drawn, models)
  Match { stroke, quality: :misshapen }
}

// The last claim on `recognize` also has the named stroke as its own rival, whose beginning has to
// tie with itself. That's false of a NaN, and the prover is slow to work out a sum of floats, so
// this settles it once, apart from the rest of the proof.
proof fn ties_with_itself(distance: F64) {
  claim if distance <= 0.13 { distance <= distance + 0.0005 }
}

// Says whether the drawing is more likely to be all of `stroke` than the beginning of any model.
fn holds_off_beginnings(drawn: Curve, models: [Curve], stroke: Size, fit: Fit) -> Bool {
  proved require stroke < models.size
  claim result
    == every rival in 0..models.size { beats_beginning(drawn, models, stroke, fit, rival) }

  for rival, model in models {
    if rival == stroke and fit.quality is :good { continue }
    distance = beginning_distance(drawn, model) else continue
    if fit.quality is :misshapen { return false }
    if fit.distance <= distance + tie_margin { continue }
    if Fit.of(drawn, model)?.quality != :good { return false }

    // It would pass for a short copy of either, so it's the one whose beginning is nearer.
    own = beginning_distance(drawn, models[stroke]) else return false
    if not (own <= distance + tie_margin) { return false }
  }

  true
}

fn best_whole(drawn: Curve, models: [Curve]) -> (Size, Fit)? {
  claim (result is none) == every model in models { Fit.of(drawn, model) is none }
  claim if result is some((stroke, fit)) {
    stroke < models.size
      and identical(Fit.of(drawn, models[stroke]), fit)
      and is_best_whole(drawn, models, fit)
  }

  var candidates = List<(Size, Fit)>()
  for stroke, model in models {
    invariant every candidate in candidates {
      candidate.0 < stroke
        and identical(Fit.of(drawn, models[candidate.0]), candidate.1)
        and not candidate.1.distance.is_nan()
    }

    invariant every i in 0..stroke {
      if Fit.of(drawn, models[i]) is some(fit) {
        any candidate in candidates { identical(candidate.1, fit) }
      }
    }

    if Fit.of(drawn, model) is some(fit) { candidates.push((stroke, fit)) }
  }

  candidates.min_by(((_, fit)) => (fit.quality is :misshapen, fit.distance))
}

// Returns the stroke with the nearest beginning that the drawing is good for, and that distance.
fn nearest_beginning(drawn: Curve, models: [Curve]) -> (Size, F64)? {
  claim is_nearest_beginning(result, drawn, models)

  var nearest: (Size, F64)? = none
  for stroke, model in models {
    distance = beginning_distance(drawn, model) else continue
    if nearest is some((_, least)) and least <= distance { continue }
    nearest = (stroke, distance)
  }

  nearest
}

spec fn is_nearest_beginning(found: (Size, F64)?, drawn: Curve, models: [Curve]) -> Bool {
  match found {
    none => every model in models { beginning_distance(drawn, model) is none }
    some((stroke, distance)) => stroke < models.size
      and identical(beginning_distance(drawn, models[stroke]), distance)
      and every model in models {
        if beginning_distance(drawn, model) is some(other) { distance <= other }
      }
  }
}

// A whole model beats a beginning only if the drawing has its shape, and then it wins a tie. If the
// drawing is good for all of the rival too, it's enough for the model's own beginning to be as
// near.
spec fn beats_beginning(drawn: Curve, models: [Curve], stroke: Int, fit: Fit, rival: Int) -> Bool {
  require 0 <= stroke < models.size and 0 <= rival < models.size

  distance = beginning_distance(drawn, models[rival]) else return true
  fit.quality is not :misshapen
    and ((rival == stroke and fit.quality is :good)
      or fit.distance <= distance + 0.0005
      or (Fit.of(drawn, models[rival])?.quality == :good
        and beginning_distance(drawn, models[stroke]) is some(own)
        and own <= distance + 0.0005))
}

spec fn is_best_whole(drawn: Curve, models: [Curve], fit: Fit) -> Bool {
  every model in models {
    if Fit.of(drawn, model) is some(other) { is_no_worse(fit, other) }
  }
}

spec fn wins_as_whole(drawn: Curve, models: [Curve], found: Match) -> Bool {
  found.stroke < models.size
    and Fit.of(drawn, models[found.stroke]) is some(fit)
    and fit.quality == found.quality
    and is_best_whole(drawn, models, fit)
    and every rival in 0..models.size { beats_beginning(drawn, models, found.stroke, fit, rival) }
}

spec fn wins_as_beginning(drawn: Curve, models: [Curve], found: Match) -> Bool {
  found.stroke < models.size
    and found.quality is :misshapen
    and beginning_distance(drawn, models[found.stroke]) is some(distance)
    and is_nearest_beginning((found.stroke, distance), drawn, models)
    and ((every model in models { Fit.of(drawn, model) is none })
      or any stroke in 0..models.size { loses_to_beginning(drawn, models, stroke) })
}

spec fn loses_to_beginning(drawn: Curve, models: [Curve], stroke: Int) -> Bool {
  0 <= stroke < models.size
    and Fit.of(drawn, models[stroke]) is some(fit)
    and is_best_whole(drawn, models, fit)
    and any rival in 0..models.size { not beats_beginning(drawn, models, stroke, fit, rival) }
}

spec fn is_no_worse(fit: Fit, other: Fit) -> Bool {
  if (fit.quality is :misshapen) == (other.quality is :misshapen) {
    fit.distance <= other.distance
  } else {
    other.quality is :misshapen
  }
}
