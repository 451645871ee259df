// Proves what holds across `attempt` and `take_back`, which a claim on one call can't say.

part of stroke_coach

// This is only here for its claim. When a stroke is taken back, the placing and any drawing's
// verdict are as they were just before that stroke was accepted, whatever came between. Each of
// `between` is an attempt, or none to take back.
pub fn taking_back_restores_verdicts(
  before: Practice,
  accepted: [Point],
  between: [List<Point>?],
  drawing: [Point],
) -> Bool {
  claim result

  var practice = copy before
  some(:correct(stroke)) = verdict_on(edit practice, accepted) else return true
  for step in between {
    invariant begins_with(practice.round.cell.written(), before.round.cell.written() + [stroke])
    invariant practice.keeps_placing_of(before)

    if step is some(points) {
      _ = verdict_on(edit practice, points)
      continue
    }

    taken = practice.take_back() catch _ { continue }
    if practice.round.cell.marks.size == before.round.cell.marks.size {
      var then = copy before
      return taken.stroke == stroke
        and practice.round.placing == before.round.placing
        and verdict_on(edit practice, drawing) == verdict_on(edit then, drawing)
    }
  }

  true
}

fn verdict_on(edit practice: Practice, points: [Point]) -> Verdict? {
  feedback = practice.attempt(points) catch _ { return none }
  feedback.verdict
}

// Says whether taking back as far as `before` would restore its placing.
spec fn Practice.keeps_placing_of(self, before: Practice) -> Bool {
  @round.cell.marks.get(before.round.cell.marks.size) is some(Mark { credit: some(credit), .. })
    and identical(credit.placing_before, before.round.placing)
}
