// A character as the teacher supplies it, and which of its strokes a drawing is meant to be.

import ./beginning { beginning_distance }
import ./curve { Curve, Point }
import ./fit { Fit, Quality, distance_between }
import ./orders { Orders, complete_means_each_stroke_once, has_each_stroke_once }
import ./placing { Bounds }

// Why a character was refused. Each number is a position in a list that the teacher supplied.
pub type BadCharacter =
  | no_strokes
  | outside_cell(Size)
  | too_short(Size)
  | repeated_stroke(Size)
  | incomplete_order(Size)

// A shorter model stroke has no direction that a child could copy.
const min_stroke_length = 0.02

// Model strokes that are closer than this can't be told apart, so a listed order could fail.
const min_stroke_gap = 0.01

// A character's model strokes, and the orders in which they may be written.
pub type Character {
  // The teacher's own points, which are shown to the child. Drawings are judged against `models`.
  pub readonly strokes: Frozen<List<List<Point>>>,
  pub readonly models: List<Curve>,
  pub readonly bounds: Bounds,
  pub readonly orders: Orders,
}
  claim @models.size == @orders.stroke_count and @models.size >= 1
  claim @strokes.size == @models.size and every points in @strokes { @bounds.holds(points) }

// Takes the strokes in their standard order, and any other orders that are acceptable. Each of
// those lists the strokes by their positions in `strokes`.
export fn Character.new(strokes: [List<Point>], other_orders: [List<Int>]) -> Character
    fails BadCharacter {
  // The orders are the standard one and the teacher's, with none lost or added.
  claim if succeeds {
    result.orders.stroke_count == strokes.size
      and result.orders.all[1..] == other_orders
      and every i in 0..strokes.size { result.orders.all[0][i] == i }
  }

  // Model i is made from the teacher's stroke i.
  claim if succeeds {
    every i in 0..strokes.size { is_model_of(result.models[i], strokes[i]) }
  }

  claim if succeeds { identical(result.strokes.value, copy strokes) }

  // A character is refused just when something is wrong with it, and the refusal says what.
  claim succeeds
    == (strokes.size > 0
      and (every i in 0..strokes.size { is_teachable(strokes, i) })
      and every order in other_orders { has_each_stroke_once(order, strokes.size) })

  claim if fails problem { has_problem(strokes, other_orders, problem) }

  if strokes.is_empty() { fail :no_strokes }
  models = models_of(strokes)

  var orders = Orders.standard(strokes.size)
  for i, order in other_orders {
    proof complete_means_each_stroke_once(order, strokes.size)
    if not orders.allow(order) { fail :incomplete_order(i) }
  }

  Character { strokes: Frozen.of(copy strokes), models, bounds: Bounds.around(strokes), orders }
}

fn models_of(strokes: [List<Point>]) -> List<Curve> fails BadCharacter {
  claim if succeeds {
    result.size == strokes.size and every i in 0..strokes.size {
      is_model_of(result[i], strokes[i]) and is_teachable(strokes, i)
    }
  }

  claim if fails problem {
    has_problem(strokes, [], problem) and any i in 0..strokes.size { not is_teachable(strokes, i) }
  }

  var models = List<Curve>()
  for i, points in strokes {
    invariant models.size == i and every j in 0..i {
      is_model_of(models[j], strokes[j]) and is_teachable(strokes, j)
    }

    if not points.all(is_in_cell) { fail :outside_cell(i) }
    model = Curve.through(points) else fail :too_short(i)
    if model.length < min_stroke_length { fail :too_short(i) }
    if models.any(earlier => coincide(model, earlier)) { fail :repeated_stroke(i) }
    models.push(model)
  }

  models
}

fn is_in_cell(point: Point) -> Bool { 0.0 <= point.x <= 1.0 and 0.0 <= point.y <= 1.0 }

fn coincide(a: Curve, b: Curve) -> Bool {
  distance_between(a, b) < min_stroke_gap or distance_between(a.reversed(), b) < min_stroke_gap
}

spec fn is_model_of(model: Curve, points: [Point]) -> Bool {
  Curve.through(points) is some(curve) and identical(curve, model)
}

// These take their limits from NOTES.md, and not from the constants that they check.
spec fn is_teachable(strokes: [List<Point>], i: Int) -> Bool {
  0 <= i < strokes.size
    and not leaves_cell(strokes[i])
    and not is_too_short(strokes[i])
    and every j in 0..i { not lies_on(strokes[i], strokes[j]) }
}

spec fn has_problem(strokes: [List<Point>], orders: [List<Int>], problem: BadCharacter) -> Bool {
  match problem {
    :no_strokes => strokes.size == 0
    :outside_cell(i) => i < strokes.size and leaves_cell(strokes[i])
    :too_short(i) => i < strokes.size and is_too_short(strokes[i])
    :repeated_stroke(i) => i < strokes.size and any j in 0..i { lies_on(strokes[i], strokes[j]) }
    :incomplete_order(i) => i < orders.size and not has_each_stroke_once(orders[i], strokes.size)
  }
}

spec fn leaves_cell(points: [Point]) -> Bool {
  any point in points { not (0.0 <= point.x <= 1.0 and 0.0 <= point.y <= 1.0) }
}

spec fn is_too_short(points: [Point]) -> Bool {
  curve = Curve.through(points) else return true
  curve.length < 0.02
}

spec fn lies_on(points: [Point], earlier: [Point]) -> Bool {
  Curve.through(points) is some(a)
    and Curve.through(earlier) is some(b)
    and (distance_between(a, b) < 0.01 or distance_between(a.reversed(), b) < 0.01)
}

// The model stroke that a drawing is meant to be, and how well it's drawn.
pub data Match { stroke: Size, quality: Quality }

// A beginning that's no more than this nearer than a whole model ties with it. It can gain almost
// that much just by where it stops, such as a hair past its corner.
const tie_margin = 0.0005

// Returns the stroke with the nearest whole or beginning that the drawing has the shape of, or
// failing that, the nearest that it's an attempt at. This mustn't favor the stroke that's due, or
// the wrong one of two parallel strokes would pass for the right one.
pub fn Character.recognize(self, drawn: Curve) -> Match? {
  claim if result is some(found) { found.stroke < @orders.stroke_count }
  claim (result is none) == every model in @models {
    Fit.of(drawn, model) is none and beginning_distance(drawn, model) is none
  }

  // No other stroke is a better match than the one that's named, as a whole or by its beginning.
  claim if result is some(found) {
    @wins_as_whole(drawn, found) or @wins_as_beginning(drawn, found)
  }

  // A drawing that's only good for the beginning of a stroke can't pass for one that's further off.
  claim if result is some(Match { stroke, quality: :good }) {
    every model in @models {
      if Fit.of(drawn, model)?.quality != :good
          and beginning_distance(drawn, model) is some(distance) {
        distance_between(drawn, @models[stroke]) <= distance + 0.0005
      }
    }
  }

  // Part of one stroke is never credited as another, or blamed on the order, if it's nearer to that
  // part than to both the other stroke and its beginning.
  claim if result is some(Match { stroke, quality: :good }) {
    every model in @models {
      if beginning_distance(drawn, model) is some(distance) {
        distance_between(drawn, @models[stroke]) <= distance + 0.0005
          or (beginning_distance(drawn, @models[stroke]) is some(own) and own <= distance + 0.0005)
      }
    }
  }

  whole = @best_whole(drawn)
  if whole is some((stroke, fit)) and @holds_off_beginnings(drawn, stroke, fit) {
    proof ties_with_itself(beginning_distance(drawn, @models[stroke]) else 0.0)
    return Match { stroke, quality: fit.quality }
  }

  (stroke, _) = try @nearest_beginning(drawn)
  Match { stroke, quality: :misshapen }
}

proof fn ties_with_itself(distance: F64) {
  claim if distance <= 0.13 { distance <= distance + 0.0005 }
}

// Says whether the drawing is more likely to be all of `stroke` than the beginning of any model.
fn Character.holds_off_beginnings(self, drawn: Curve, stroke: Size, fit: Fit) -> Bool {
  proved require stroke < @models.size
  claim result == every rival in 0..@models.size { @beats_beginning(drawn, stroke, fit, rival) }

  for rival, model in @models {
    invariant every i in 0..rival { @beats_beginning(drawn, stroke, fit, i) }

    if rival == stroke and fit.quality is :good { continue }
    distance = beginning_distance(drawn, model) else continue
    if fit.quality is :misshapen { return false }
    if fit.distance <= distance + tie_margin { continue }
    if Fit.of(drawn, model)?.quality != :good { return false }

    // It would pass for a short copy of either, so it's the one whose beginning is nearer.
    own = beginning_distance(drawn, @models[stroke]) else return false
    if not (own <= distance + tie_margin) { return false }
  }

  true
}

fn Character.best_whole(self, drawn: Curve) -> (Size, Fit)? {
  claim (result is none) == every model in @models { Fit.of(drawn, model) is none }
  claim if result is some((stroke, fit)) {
    stroke < @models.size
      and identical(Fit.of(drawn, @models[stroke]), fit)
      and every model in @models {
        if Fit.of(drawn, model) is some(other) { is_no_worse(fit, other) }
      }
  }

  var candidates = List<(Size, Fit)>()
  for stroke, model in @models {
    invariant every candidate in candidates {
      candidate.0 < stroke
        and identical(Fit.of(drawn, @models[candidate.0]), candidate.1)
        and not candidate.1.distance.is_nan()
    }

    invariant every i in 0..stroke {
      if Fit.of(drawn, @models[i]) is some(fit) {
        any candidate in candidates { identical(candidate.1, fit) }
      }
    }

    if Fit.of(drawn, model) is some(fit) { candidates.push((stroke, fit)) }
  }

  candidates.min_by(((_, fit)) => (fit.quality is :misshapen, fit.distance))
}

// Returns the stroke with the nearest beginning that the drawing is good for, and that distance.
fn Character.nearest_beginning(self, drawn: Curve) -> (Size, F64)? {
  claim is_nearest_beginning(result, drawn, @models)

  var nearest: (Size, F64)? = none
  for stroke, model in @models {
    distance = beginning_distance(drawn, model) else continue
    if nearest is some((_, least)) and least <= distance { continue }
    nearest = (stroke, distance)
  }

  nearest
}

spec fn is_nearest_beginning(found: (Size, F64)?, drawn: Curve, models: [Curve]) -> Bool {
  match found {
    none => every model in models { beginning_distance(drawn, model) is none }
    some((stroke, distance)) => stroke < models.size
      and identical(beginning_distance(drawn, models[stroke]), distance)
      and every model in models {
        if beginning_distance(drawn, model) is some(other) { distance <= other }
      }
  }
}

// A whole model beats a beginning only if the drawing has its shape, and then it wins a tie. If the
// drawing is good for all of the rival too, it's enough for the model's own beginning to be as
// near.
spec fn Character.beats_beginning(self, drawn: Curve, stroke: Int, fit: Fit, rival: Int) -> Bool {
  require 0 <= stroke < @models.size and 0 <= rival < @models.size

  distance = beginning_distance(drawn, @models[rival]) else return true
  fit.quality is not :misshapen
    and ((rival == stroke and fit.quality is :good)
      or fit.distance <= distance + 0.0005
      or (Fit.of(drawn, @models[rival])?.quality == :good
        and beginning_distance(drawn, @models[stroke]) is some(own)
        and own <= distance + 0.0005))
}

spec fn Character.is_best_whole(self, drawn: Curve, fit: Fit) -> Bool {
  every model in @models {
    if Fit.of(drawn, model) is some(other) { is_no_worse(fit, other) }
  }
}

spec fn Character.wins_as_whole(self, drawn: Curve, found: Match) -> Bool {
  found.stroke < @models.size
    and Fit.of(drawn, @models[found.stroke]) is some(fit)
    and fit.quality == found.quality
    and @is_best_whole(drawn, fit)
    and every rival in 0..@models.size { @beats_beginning(drawn, found.stroke, fit, rival) }
}

spec fn Character.wins_as_beginning(self, drawn: Curve, found: Match) -> Bool {
  found.stroke < @models.size
    and found.quality is :misshapen
    and beginning_distance(drawn, @models[found.stroke]) is some(distance)
    and (every model in @models {
      if beginning_distance(drawn, model) is some(other) { distance <= other }
    })
    and ((every model in @models { Fit.of(drawn, model) is none })
      or any stroke in 0..@models.size { @loses_to_beginning(drawn, stroke) })
}

spec fn Character.loses_to_beginning(self, drawn: Curve, stroke: Int) -> Bool {
  0 <= stroke < @models.size
    and Fit.of(drawn, @models[stroke]) is some(fit)
    and @is_best_whole(drawn, fit)
    and any rival in 0..@models.size { not @beats_beginning(drawn, stroke, fit, rival) }
}

spec fn is_no_worse(fit: Fit, other: Fit) -> Bool {
  if (fit.quality is :misshapen) == (other.quality is :misshapen) {
    fit.distance <= other.distance
  } else {
    other.quality is :misshapen
  }
}
