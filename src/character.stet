// A character as the teacher supplies it, and why one may be refused.

import ./curve { Curve, Point }
import ./fit { distance_between }
import ./orders { Orders, complete_means_each_stroke_once, has_each_stroke_once }
import ./placing { Bounds }

// Why a character was refused. Each number is a position in a list that the teacher supplied.
pub type BadCharacter =
  | no_strokes
  | outside_cell(Size)
  | too_short(Size)
  | repeated_stroke(Size)
  | incomplete_order(Size)

// A shorter model stroke has no direction that a child could copy.
const min_stroke_length = 0.02

// Model strokes that are closer than this can't be told apart, so a listed order could fail.
const min_stroke_gap = 0.01

// A character's model strokes, and the orders in which they may be written.
pub type Character {
  // The teacher's own points, which are shown to the child. Drawings are judged against `models`.
  pub readonly strokes: Frozen<List<List<Point>>>,
  pub readonly models: List<Curve>,
  pub readonly bounds: Bounds,
  pub readonly orders: Orders,
}
  claim @models.size == @orders.stroke_count and @models.size >= 1
  claim @strokes.size == @models.size and every points in @strokes { @bounds.holds(points) }

// Takes the strokes in their standard order, and any other orders that are acceptable. Each of
// those lists the strokes by their positions in `strokes`.
export fn Character.new(strokes: [List<Point>], other_orders: [List<Int>]) -> Character
    fails BadCharacter {
  // The orders are the standard one and the teacher's, with none lost or added.
  claim if succeeds {
    result.orders.stroke_count == strokes.size
      and result.orders.all[1..] == other_orders
      and every i in 0..strokes.size { result.orders.all[0][i] == i }
  }

  // Model i is made from the teacher's stroke i.
  claim if succeeds {
    every i in 0..strokes.size { is_model_of(result.models[i], strokes[i]) }
  }

  claim if succeeds { identical(result.strokes.value, copy strokes) }

  // A character is refused just when something is wrong with it, and the refusal says what.
  claim succeeds
    == (strokes.size > 0
      and (every i in 0..strokes.size { is_teachable(strokes, i) })
      and every order in other_orders { has_each_stroke_once(order, strokes.size) })

  claim if fails problem { has_problem(strokes, other_orders, problem) }

  if strokes.is_empty() { fail :no_strokes }
  models = models_of(strokes)

  var orders = Orders.standard(strokes.size)
  for i, order in other_orders {
    proof complete_means_each_stroke_once(order, strokes.size)
    if not orders.allow(order) { fail :incomplete_order(i) }
  }

  Character { strokes: Frozen.of(copy strokes), models, bounds: Bounds.around(strokes), orders }
}

fn models_of(strokes: [List<Point>]) -> List<Curve> fails BadCharacter {
  claim if succeeds {
    result.size == strokes.size and every i in 0..strokes.size {
      is_model_of(result[i], strokes[i]) and is_teachable(strokes, i)
    }
  }

  claim if fails problem {
    has_problem(strokes, [], problem) and any i in 0..strokes.size { not is_teachable(strokes, i) }
  }

  var models = List<Curve>()
  for i, points in strokes {
    invariant models.size == i and every j in 0..i {
      is_model_of(models[j], strokes[j]) and is_teachable(strokes, j)
    }

    if not points.all(is_in_cell) { fail :outside_cell(i) }
    model = Curve.through(points) else fail :too_short(i)
    if model.length < min_stroke_length { fail :too_short(i) }
    if models.any(earlier => coincide(model, earlier)) { fail :repeated_stroke(i) }
    models.push(model)
  }

  models
}

fn is_in_cell(point: Point) -> Bool { 0.0 <= point.x <= 1.0 and 0.0 <= point.y <= 1.0 }

fn coincide(a: Curve, b: Curve) -> Bool {
  distance_between(a, b) < min_stroke_gap or distance_between(a.reversed(), b) < min_stroke_gap
}

spec fn is_model_of(model: Curve, points: [Point]) -> Bool {
  Curve.through(points) is some(curve) and identical(curve, model)
}

// These take their limits from README.md, and not from the constants that they check.
spec fn is_teachable(strokes: [List<Point>], i: Int) -> Bool {
  0 <= i < strokes.size
    and not leaves_cell(strokes[i])
    and not is_too_short(strokes[i])
    and every j in 0..i { not lies_on(strokes[i], strokes[j]) }
}

spec fn has_problem(strokes: [List<Point>], orders: [List<Int>], problem: BadCharacter) -> Bool {
  match problem {
    :no_strokes => strokes.size == 0
    :outside_cell(i) => i < strokes.size and leaves_cell(strokes[i])
    :too_short(i) => i < strokes.size and is_too_short(strokes[i])
    :repeated_stroke(i) => i < strokes.size and any j in 0..i { lies_on(strokes[i], strokes[j]) }
    :incomplete_order(i) => i < orders.size and not has_each_stroke_once(orders[i], strokes.size)
  }
}

spec fn leaves_cell(points: [Point]) -> Bool {
  any point in points { not (0.0 <= point.x <= 1.0 and 0.0 <= point.y <= 1.0) }
}

spec fn is_too_short(points: [Point]) -> Bool {
  curve = Curve.through(points) else return true
  curve.length < 0.02
}

spec fn lies_on(points: [Point], earlier: [Point]) -> Bool {
  Curve.through(points) is some(a)
    and Curve.through(earlier) is some(b)
    and (distance_between(a, b) < 0.01 or distance_between(a.reversed(), b) < 0.01)
}
