// Turns what the recognizer found into a verdict, and says what `attempt` promises of that.

part of stroke_coach

fn Practice.judge(self, found: Match?) -> Verdict {
  Match { stroke, quality } = found else return :unrecognized
  match quality {
    :good if @character.orders.is_due(@round.cell, stroke) => :correct(stroke)
    :good => :wrong_order(stroke)
    :backwards => :wrong_direction(stroke)
    :misshapen => :wrong_shape(stroke)
  }
}

// A good stroke passes if a listed order has it next, and is an order mistake if none does. Nothing
// else passes, or is blamed on the order. Any other verdict says what the recognizer found, and of
// which stroke, whoever's turn it is.
spec fn Practice.calls_for(self, verdict: Verdict, points: [Point]) -> Bool {
  match @recognized(points) {
    some(Match { stroke, quality: :good }) => verdict
      == if @is_listed_next(stroke) { :correct(stroke) } else { :wrong_order(stroke) }
    some(Match { stroke, quality: :backwards }) => verdict == :wrong_direction(stroke)
    some(Match { stroke, quality: :misshapen }) => verdict == :wrong_shape(stroke)
    none => verdict is :unrecognized
  }
}

// A correct stroke is accepted and credited, and nothing else is. No credit is taken away.
spec fn Practice.credits_just_what_is_correct(self, before: Practice, feedback: Feedback) -> Bool {
  if feedback.verdict is :correct(stroke) {
    feedback.action is :accept and @credited() == before.credited() + [stroke]
  } else {
    feedback.action is not :accept and @credited() == before.credited()
  }
}

spec fn Practice.recognized(self, points: [Point]) -> Match? {
  recognize(try Curve.through(points.map(point => @round.placing.undo(point))), @character.models)
}

spec fn Practice.is_listed_next(self, stroke: Int) -> Bool {
  any order in @character.orders.all { begins_with(order, @round.cell.written() + [stroke]) }
}
