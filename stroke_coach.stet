// Coaches a child through the strokes of a Chinese character. The application reports each stroke
// that the child draws, and is told what was wrong with it and what to show next.

import ./src/character { Character, Match }
import ./src/curve { Curve, Point }

// What the child drew. Each number is the model stroke that the drawing was matched to.
pub type Verdict =
  | correct(Size)
  // A good stroke that isn't due, either because it comes later or because it's already written.
  | wrong_order(Size)
  // A stroke that would be good if it had been drawn from its other end.
  | wrong_direction(Size)
  | wrong_shape(Size)
  // It isn't near any model stroke.
  | unrecognized

// Why a call was refused. A refusal changes nothing, and isn't the child's mistake.
pub type Refusal = finished | no_points | not_finite

// One child's practice of one character.
pub type Practice { character: Character, written: List<Int> = [] }
  // What's written is always the start of a listed order.
  claim any order in @character.orders.all { begins_with(order, @written) }
  // No stroke is credited twice.
  claim every i in 0..@written.size {
    every j in 0..i { @written[j] != @written[i] }
  }

spec fn begins_with(order: [Int], start: [Int]) -> Bool {
  start.size <= order.size and order[..start.size] == start
}

// Keeps its own copy of the character.
export fn Practice.new(character: Character) -> Practice { Practice { character } }

// Returns the stroke to ask for, or none once the character is finished.
export fn Practice.prompt(self) -> Int? { @character.orders.first_due(@written) }

// Returns the strokes that the child has drawn correctly, in the order that they were drawn.
export fn Practice.credited(self) -> List<Int> { @written }

// Judges one stroke, given as the pen's points from touching the display to leaving it.
export fn Practice.attempt(edit self, points: [Point]) -> Verdict fails Refusal {
  spec before = old self
  claim if fails { identical(self, before) }
  claim succeeds == (before.prompt() is not none and points.size > 0 and points.all(is_finite))

  // A good stroke passes if a listed order has it next, and is an order mistake if none does.
  claim if succeeds and before.recognized(points) is some(Match { stroke, quality: :good }) {
    result == if before.is_listed_next(stroke) { :correct(stroke) } else { :wrong_order(stroke) }
  }

  // Nothing else passes, or is blamed on the order.
  claim if succeeds and result is :correct(stroke) | :wrong_order(stroke) {
    before.recognized(points) == Match { stroke, quality: :good }
  }

  if @prompt() is none { fail :finished }
  if not points.all(is_finite) { fail :not_finite }
  drawn = Curve.through(points) else fail :no_points

  verdict = @judge(@character.recognize(drawn))
  if verdict is :correct(stroke) { @written.push(stroke) }
  verdict
}

fn is_finite(point: Point) -> Bool { point.x.is_finite() and point.y.is_finite() }

spec fn Practice.recognized(self, points: [Point]) -> Match? {
  @character.recognize(try Curve.through(points))
}

spec fn Practice.is_listed_next(self, stroke: Int) -> Bool {
  any order in @character.orders.all { begins_with(order, @written + [stroke]) }
}

fn Practice.judge(self, found: Match?) -> Verdict {
  Match { stroke, quality } = found else return :unrecognized
  match quality {
    :good if @character.orders.is_due(@written, stroke) => :correct(stroke)
    :good => :wrong_order(stroke)
    :backwards => :wrong_direction(stroke)
    :misshapen => :wrong_shape(stroke)
  }
}
