// Moves a practice's placing to follow the child, and says what `attempt` promises of that.

part of stroke_coach

fn Practice.follow(edit self) {
  proved require @is_following

  // A credited stroke is near its model, so the fit is always finite, though that isn't proved.
  fitted = fit_placing(@round.cell.ink(), @character.models.size, @round.opening, @character.bounds)
    else return
  @round.placing = fitted
}

// An accepted stroke keeps the placing from before it, and its ink if the practice is following. A
// fill-in keeps neither. The opening placing and the earlier strokes are left alone.
spec fn Practice.keeps_what_the_placing_needs(self, before: Practice, action: Action) -> Bool {
  marks = @round.cell.marks
  earlier = before.round.cell.marks
  identical(@round.opening, before.round.opening) and match action {
    :accept => marks.last() is some(Mark { credit: some(credit), .. })
      and identical(credit.placing_before, before.round.placing)
      and (credit.ink is not none) == @is_following
      and identical(marks[..marks.size - 1], earlier[..])
    :hint | :demonstrate => identical(marks, earlier)
    :move_on(stroke) => identical(marks, earlier + [Mark { stroke, credit: none }])
  }
}

spec fn Practice.moves_placing_only_with_credit(self, before: Practice) -> Bool {
  @credited() != before.credited() or identical(@round.placing, before.round.placing)
}

spec fn Practice.is_opened_at(self, opening: Placing) -> Bool {
  @is_following
    and @is_at_start_of_round()
    and identical(@character.bounds.confine(opening), @round.placing)
}

spec fn is_finite_placing(at: Placing) -> Bool {
  at.size.is_finite() and at.right.is_finite() and at.down.is_finite()
}
