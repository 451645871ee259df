// Moves a practice on from one prompt to the next, and says what `attempt` promises about help.

part of stroke_coach

// A turn lasts from when a stroke is first asked for until one is written or taken back.
data Turn { prompt: Prompt, failed_demonstrations: Size = 0 }
  where failed_demonstrations < demonstration_tries
    and (failed_demonstrations == 0 or prompt.help is :demonstration)

fn next_turn(character: Character, cell: Cell, help: [StrokeHelp]) -> Turn? {
  proved require help.size == character.orders.stroke_count

  stroke = try character.orders.first_due(cell)
  Turn { prompt: Prompt { stroke, help: help[stroke].raised } }
}

fn Practice.accept(edit self, stroke: Int, drawn: Curve) -> Action {
  proved require @character.orders.is_due(@round.cell, stroke)
  claim not (old @round.cell).written().has(stroke) and @round.cell.written().has(stroke)
  claim @round.cell.credited() == (old @round.cell).credited() + [stroke]

  @round.help[stroke].accept()
  ink = if @is_following { Ink.of(drawn, @character.models[stroke], @round.placing) } else { none }
  @round.cell.marks.push(Mark { stroke, credit: Credit { placing_before: @round.placing, ink } })
  @round.turn = next_turn(@character, @round.cell, @round.help)
  :accept
}

// A child who is following another listed order gets help with the stroke that they chose.
fn Practice.stroke_to_teach(self, asked: Prompt, verdict: Verdict) -> Int {
  match verdict {
    :wrong_direction(tried) | :wrong_shape(tried) if @character.orders.is_due(@round.cell, tried) =>
      tried
    else => asked.stroke
  }
}

// `stroke` is the one that the mistake counts against.
fn Practice.answer_mistake(edit self, turn: Turn, stroke: Int) -> Action {
  proved require @round.turn == turn and @character.orders.is_due(@round.cell, stroke)

  @round.help[stroke].count_mistake()
  if turn.failed_demonstrations + 1 == demonstration_tries { return @move_on(turn) }
  @give_help(turn, stroke)
}

fn Practice.move_on(edit self, turn: Turn) -> Action {
  proved require @round.turn == turn
  claim not (old @round.cell).written().has(turn.prompt.stroke)
    and @round.cell.written().has(turn.prompt.stroke)
  claim @round.cell.credited() == (old @round.cell).credited()

  stroke = turn.prompt.stroke
  @round.help[stroke].fill_in()
  @round.cell.marks.push(Mark { stroke, credit: none })
  @round.turn = next_turn(@character, @round.cell, @round.help)
  :move_on(stroke)
}

fn Practice.give_help(edit self, turn: Turn, stroke: Int) -> Action {
  proved require @round.turn == turn and turn.failed_demonstrations + 1 < demonstration_tries
  proved require @character.orders.is_due(@round.cell, stroke)

  // Once a stroke has been demonstrated the coach stays with it, so that the child can copy it.
  if turn.prompt.help is :demonstration {
    @round.turn = Turn { ..turn, failed_demonstrations: turn.failed_demonstrations + 1 }
    return :demonstrate
  }

  help = more(turn.prompt.help)
  @round.turn = Turn { prompt: Prompt { stroke, help } }
  if help is :demonstration { :demonstrate } else { :hint }
}

// ---- The next prompt ----

// The coach moves on when a child fails their third try at a demonstration, and only then. It fills
// in the stroke that was being demonstrated.
spec fn Practice.moves_on_just_after_third_try(self, feedback: Feedback) -> Bool {
  turn = @round.turn else return false
  if feedback.verdict is :correct(_) { return feedback.action is :accept }
  if turn.prompt.help is :demonstration and turn.failed_demonstrations == 2 {
    feedback.action == :move_on(turn.prompt.stroke)
  } else {
    feedback.action is :hint | :demonstrate
  }
}

// Nobody is stuck: each attempt either writes a stroke and begins a new turn, or uses up a try.
spec fn Practice.ends_turn_or_uses_try(self, before: Practice, feedback: Feedback) -> Bool {
  written = @round.cell.written()
  earlier = before.round.cell.written()
  match feedback.action {
    :accept => feedback.verdict is :correct(stroke)
      and written == earlier + [stroke]
      and @is_at_start_of_turn()
    :move_on(stroke) => written == earlier + [stroke] and @is_at_start_of_turn()
    :hint | :demonstrate => written == earlier and @tries_left() == before.tries_left() - 1
  }
}

// Any other mistake raises the help by exactly one level, up to a demonstration. The help stays
// with the stroke that was asked for, unless the child tried another acceptable one. It never
// leaves a stroke that's being demonstrated.
spec fn Practice.raises_prompt(self, feedback: Feedback) -> Bool {
  asked = @prompt() else return false
  next = feedback.next else return false
  Int(next.help) == min(Int(asked.help) + 1, Int(Help.demonstration))
    and feedback.action == (if next.help is :demonstration { :demonstrate } else { :hint })
    and if asked.help is :demonstration {
      next.stroke == asked.stroke
    } else {
      @counts_against(feedback.verdict, next.stroke)
    }
}

// A turn begins by asking for the next stroke of the first listed order that still fits, with that
// stroke's own help, and with no try at a demonstration used up.
spec fn Practice.is_at_start_of_turn(self) -> Bool {
  asked = @prompt() else return true
  @character.orders.teaches_next(@round.cell.written(), asked.stroke)
    and asked.help == @round.help[asked.stroke].raised
    and @round.turn?.failed_demonstrations == 0
}

// Counts the attempts that the current turn can still take.
spec fn Practice.tries_left(self) -> Int {
  claim result <= 6 and (result > 0) == (@round.turn is not none)

  turn = @round.turn else return 0
  Int(Help.demonstration) - Int(turn.prompt.help) + demonstration_tries - turn.failed_demonstrations
}

// ---- Each stroke's own help ----

// A mistake counts against the acceptable stroke that the child tried, or else the one that was
// asked for.
spec fn Practice.counts_against(self, verdict: Verdict, stroke: Int) -> Bool {
  match verdict {
    :correct(_) => false
    :wrong_direction(tried) | :wrong_shape(tried) if @is_listed_next(tried) => stroke == tried
    else => @prompt() is some(asked) and stroke == asked.stroke
  }
}

// A mistake raises that stroke's own help by one level, and no other's.
spec fn Practice.counts_against_one_stroke(self, before: Practice, verdict: Verdict) -> Bool {
  @round.help.size == before.round.help.size and every stroke, was in before.round.help {
    rise = if before.counts_against(verdict, stroke) { 1 } else { 0 }
    @round.help[stroke].began == was.began
      and Int(@round.help[stroke].raised) == min(Int(was.raised) + rise, Int(Help.demonstration))
  }
}

// A stroke is right at its first try if it's accepted with no mistake against it so far.
spec fn Practice.settles_first_try(self, before: Practice, verdict: Verdict) -> Bool {
  @round.help.size == before.round.help.size and every stroke, was in before.round.help {
    @round.help[stroke].first_try == match was.first_try {
      :pending if verdict == :correct(stroke) => :right
      :pending if before.counts_against(verdict, stroke) => :wrong
      else => was.first_try
    }
  }
}

// Such a stroke gets one level less help next time. Any other that's accepted next begins one level
// below where its mistakes raised it, but no lower than it began this time. One that's filled in is
// demonstrated next time too. No other stroke's level changes.
spec fn Practice.saves_level_of_written_stroke(self, before: Practice, feedback: Feedback) -> Bool {
  @round.help.size == before.round.help.size and every stroke, was in before.round.help {
    level = Int(@help_levels()[stroke])
    if feedback.action == :move_on(stroke) {
      level == Int(Help.demonstration)
    } else if feedback.verdict != :correct(stroke) {
      level == Int(was.saved)
    } else if @round.help[stroke].first_try is :right {
      level == max(Int(was.began) - 1, 0)
    } else {
      level == max(Int(was.raised) - 1, Int(was.began))
    }
  }
}

// Only a success at the first try takes help away from a child.
spec fn Practice.lowers_only_on_first_try(self, before: Practice, verdict: Verdict) -> Bool {
  @round.help.size == before.round.help.size and every stroke, was in before.round.help {
    if Int(@round.help[stroke].saved) < Int(was.saved) {
      verdict == :correct(stroke) and was.first_try is :pending
    }
  }
}
