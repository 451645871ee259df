// A character as the teacher supplies it, and which of its strokes a drawing is meant to be.

import ./curve { Curve, Point }
import ./fit { Fit, Quality, distance_between }
import ./orders { Orders }

// Why a character was refused. Each number is a position in a list that the teacher supplied.
pub type BadCharacter =
  | no_strokes
  | outside_cell(Size)
  | too_short(Size)
  | repeated_stroke(Size)
  | incomplete_order(Size)

// A shorter model stroke has no direction that a child could copy.
const min_stroke_length = 0.02

// Model strokes that are closer than this can't be told apart, so a listed order could fail.
const min_stroke_gap = 0.01

// A character's model strokes, and the orders in which they may be written.
pub type Character { models: List<Curve>, pub readonly orders: Orders }
  claim @models.size == @orders.stroke_count and @models.size >= 1

// Takes the strokes in their standard order, and any other orders that are acceptable. Each of
// those lists the strokes by their positions in `strokes`.
export fn Character.new(strokes: [List<Point>], other_orders: [List<Int>]) -> Character
    fails BadCharacter {
  // The orders are the standard one and the teacher's, with none lost or added.
  claim if succeeds {
    result.orders.stroke_count == strokes.size
      and result.orders.all[1..] == other_orders
      and every i in 0..strokes.size { result.orders.all[0][i] == i }
  }

  if strokes.is_empty() { fail :no_strokes }
  models = models_of(strokes)

  var orders = Orders.standard(strokes.size)
  for i, order in other_orders {
    if not orders.allow(order) { fail :incomplete_order(i) }
  }

  Character { models, orders }
}

fn models_of(strokes: [List<Point>]) -> List<Curve> fails BadCharacter {
  var models = List<Curve>()
  for i, points in strokes {
    if not points.all(is_in_cell) { fail :outside_cell(i) }
    model = Curve.through(points) else fail :too_short(i)
    if model.length < min_stroke_length { fail :too_short(i) }
    if models.any(earlier => coincide(model, earlier)) { fail :repeated_stroke(i) }
    models.push(model)
  }

  models
}

fn is_in_cell(point: Point) -> Bool { 0.0 <= point.x <= 1.0 and 0.0 <= point.y <= 1.0 }

fn coincide(a: Curve, b: Curve) -> Bool {
  distance_between(a, b) < min_stroke_gap or distance_between(a.reversed(), b) < min_stroke_gap
}

// The model stroke that a drawing is meant to be, and how well it's drawn.
pub data Match { stroke: Size, quality: Quality }

// Returns the nearest stroke that the drawing has the shape of, or failing that, the nearest that
// it's an attempt at. This mustn't favor the stroke that's due, or the wrong one of two parallel
// strokes would pass for the right one.
pub fn Character.recognize(self, drawn: Curve) -> Match? {
  claim if result is some(found) { found.stroke < @orders.stroke_count }

  var candidates = List<(Size, Fit)>()
  for stroke, model in @models {
    if Fit.of(drawn, model) is some(fit) { candidates.push((stroke, fit)) }
  }

  (stroke, fit) = try candidates.min_by(((_, fit)) => (fit.quality is :misshapen, fit.distance))
  Match { stroke, quality: fit.quality }
}
