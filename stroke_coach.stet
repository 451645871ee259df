// Coaches a child through the strokes of a Chinese character. The application reports each stroke
// that the child draws, and is told what was wrong with it and what to show next.

// A panic would abort the application in the middle of a lesson.
must not panic

part src/practice/verdicts, src/practice/turns, src/practice/following, src/practice/taking_back

import ./src/cell { Cell, Credit, Mark }
import ./src/character { Character }
import ./src/curve { Curve, Point }
import ./src/follow { Ink, fit_placing }
import ./src/help { Help, StrokeHelp, more }
import ./src/orders { begins_with, complete_means_each_stroke_once, has_each_stroke_once }
import ./src/placing { Placing, Remark, is_shown_at, teachers_placing }
import ./src/recognition { Match, recognize }

// What the child drew. Each number is the model stroke that the drawing was matched to.
pub type Verdict =
  | correct(Size)
  // A good stroke that isn't due, either because it comes later or because it's already written.
  | wrong_order(Size)
  // A stroke that would be good if it had been drawn from its other end.
  | wrong_direction(Size)
  | wrong_shape(Size)
  // Taken as a whole, it isn't near any model stroke.
  | unrecognized

// What the application should do about a stroke.
pub type Action =
  // Keep the child's ink.
  | accept
  // Erase it, and show the next prompt's start point or outline.
  | hint
  // Erase it, and animate the next prompt's stroke.
  | demonstrate
  // The child is stuck. Erase it, and fill in this model stroke, which earns no credit.
  | move_on(Int)

// The model stroke to ask for, and how much of it to show.
pub data Prompt { stroke: Int, help: Help }

pub data Feedback {
  verdict: Verdict,
  action: Action,
  // This is none once the character is finished.
  next: Prompt?,
}

// Why a call was refused. A refusal changes nothing, and isn't the child's mistake.
pub type Refusal =
  | finished
  | no_points
  | not_finite
  | wrong_level_count
  | not_following
  | placing_not_finite
  | no_such_stroke

// The model stroke whose ink to erase, and what to ask for now.
pub data TakenBack { stroke: Int, next: Prompt }

// Why no stroke was taken back. Nothing has changed.
pub type TakeBackRefusal =
  | cell_empty
  // The last stroke in the cell is one that the coach filled in.
  | filled_in

// How many times a child may try to copy a demonstration before the coach moves on.
export const demonstration_tries = 3

// One writing of the character, from an empty cell.
data Round {
  help: List<StrokeHelp>,
  cell: Cell = Cell {},
  // This is none once the character is finished.
  turn: Turn?,
  placing: Placing,
  // The placing that the round opened at, which the fit starts from.
  opening: Placing,
}

fn Round.new(character: Character, levels: [Help], opening: Placing = teachers_placing) -> Round {
  proved require levels.size == character.orders.stroke_count

  // An empty cell is the start of the standard order.
  claim begins_with(character.orders.all[0], result.cell.written())

  help = levels.map(level => StrokeHelp.new(level))
  turn = next_turn(character, Cell {}, help)
  Round { help, turn, placing: opening, opening }
}

// One child's practice of one character, over any number of rounds.
pub type Practice {
  character: Character,
  // Whether the placing may differ from the teacher's.
  is_following: Bool = false,
  round: Round,
}
  claim @round.help.size == @character.orders.stroke_count
  // The coach only asks for a stroke that it would accept, and stops when all are written.
  claim if @round.turn is some(turn) { @character.orders.is_due(@round.cell, turn.prompt.stroke) }
  claim (@round.turn is none) == (@round.cell.marks.size == @character.orders.stroke_count)
  // What's written is always the start of a listed order.
  claim any order in @character.orders.all { begins_with(order, @round.cell.written()) }
  // No stroke is in the cell twice.
  claim every i, mark in @round.cell.marks {
    every j in 0..i { @round.cell.marks[j].stroke != mark.stroke }
  }
  // However often a stroke is rewritten, its level falls by at most one in a round. Only a fill-in
  // puts it above what its mistakes call for.
  claim every stroke, help in @round.help {
    Int(help.saved) >= Int(help.began) - 1
      and (@round.cell.has_filled_in(stroke)
        or Int(help.saved) <= max(Int(help.began), Int(help.raised) - 1))
  }
  // A stroke that was right at its first try keeps its lower level, unless it's then filled in.
  claim every stroke, help in @round.help {
    if help.first_try is :right and not @round.cell.has_filled_in(stroke) {
      Int(help.saved) == max(Int(help.began) - 1, 0)
    }
  }
  // The size is in range, and the placed character is inside the cell.
  claim @character.bounds.allows(@round.placing)
  claim if not @is_following {
    @round.placing == Placing { size: 1.0, right: 0.0, down: 0.0 }
  }
  claim every mark in @round.cell.marks {
    if mark.credit is some(Credit { placing_before, .. }) {
      @character.bounds.allows(placing_before)
        and (@is_following or placing_before == Placing { size: 1.0, right: 0.0, down: 0.0 })
    }
  }

// Begins with the same help for every stroke. The practice may outlive the character, but shares
// its `Frozen` points with it and with its other practices. So using two of those on two threads at
// once isn't promised to work, though cpp/tests.cpp tries it.
export fn Practice.new(character: Character, help: Help) -> Practice {
  claim identical(result.character, character) and result.is_at_start_of_round()
  claim every level in result.help_levels() { level == help }
  claim not result.is_following

  levels = List.filled(character.orders.stroke_count, help)
  Practice { character, round: Round.new(character, levels) }
}

// Begins a round from what `help_levels` returned in an earlier lesson.
export fn Practice.resume(character: Character, levels: [Help]) -> Practice fails Refusal {
  claim succeeds == (levels.size == character.orders.stroke_count)
  claim if fails refusal { refusal is :wrong_level_count }
  claim if succeeds {
    identical(result.character, character)
      and result.help_levels() == levels
      and result.is_at_start_of_round()
      and not result.is_following
  }

  if levels.size != character.orders.stroke_count { fail :wrong_level_count }
  Practice { character, round: Round.new(character, levels) }
}

// Like `new`, but follows the child's own placing. The first round opens as in `start_again_at`.
export fn Practice.new_following(character: Character, help: Help, opening: Placing) -> Practice
    fails Refusal {
  claim succeeds == is_finite_placing(opening)
  claim if fails refusal { refusal is :placing_not_finite }
  claim if succeeds {
    identical(result.character, character)
      and result.is_opened_at(opening)
      and every level in result.help_levels() { level == help }
  }

  Practice.resume_following(character, List.filled(character.orders.stroke_count, help), opening)
}

// Like `resume`, but follows the child's own placing. The round opens as in `start_again_at`.
export fn Practice.resume_following(
  character: Character,
  levels: [Help],
  opening: Placing,
) -> Practice fails Refusal {
  claim succeeds == (levels.size == character.orders.stroke_count and is_finite_placing(opening))
  claim if succeeds {
    identical(result.character, character)
      and result.help_levels() == levels
      and result.is_opened_at(opening)
  }

  if levels.size != character.orders.stroke_count { fail :wrong_level_count }
  placing = character.bounds.confine(opening) else fail :placing_not_finite
  Practice { character, is_following: true, round: Round.new(character, levels, placing) }
}

// Begins another round on an empty cell, whether or not this one is finished. It opens at the
// teacher's placing.
export fn Practice.start_again(edit self) {
  claim @help_levels() == (old self).help_levels()
  claim identical(@character, old @character) and @is_at_start_of_round()
  claim @round.placing == (Placing { size: 1.0, right: 0.0, down: 0.0 })
  claim @is_following == old @is_following

  @round = Round.new(@character, @help_levels())
}

// Begins another round at `opening`, such as the child's last placing in any character. Its size is
// brought into range and reduced to fit the cell, and then it's moved just enough to be inside.
export fn Practice.start_again_at(edit self, opening: Placing) fails Refusal {
  claim succeeds == (old @is_following and is_finite_placing(opening))
  claim if fails refusal {
    identical(self, old self)
      and refusal == if @is_following { :placing_not_finite } else { :not_following }
  }

  claim @help_levels() == (old self).help_levels() and identical(@character, old @character)
  claim if succeeds { @is_opened_at(opening) }

  if not @is_following { fail :not_following }
  placing = @character.bounds.confine(opening) else fail :placing_not_finite
  @round = Round.new(@character, @help_levels(), placing)
}

// Returns what to ask for now, or none once the character is finished.
export fn Practice.prompt(self) -> Prompt? {
  // A child is never asked for a stroke that's already there, or told to stop with one missing.
  claim if result is some(asked) {
    @is_listed_next(asked.stroke) and not @round.cell.written().has(asked.stroke)
  }

  claim if result is none {
    has_each_stroke_once(@round.cell.written(), @character.orders.stroke_count)
  }

  proof if @round.turn is none {
    complete_means_each_stroke_once(@round.cell.written(), @character.orders.stroke_count)
  }

  @round.turn?.prompt
}

// Returns the help that each model stroke will next begin with. Save it to resume another day.
export fn Practice.help_levels(self) -> List<Help> { @round.help.map(help => help.saved) }

// Returns the strokes that the child has drawn correctly in this round and kept, in the order
// drawn.
export fn Practice.credited(self) -> List<Int> {
  // No stroke is credited twice.
  claim every i, stroke in result {
    every j in 0..i { result[j] != stroke }
  }

  @round.cell.credited()
}

// Returns how large the character is now taken to be, and where.
export fn Practice.placing(self) -> Placing { @round.placing }

// Returns a model stroke's points as they're now placed, for a hint, a demonstration or a fill-in.
export fn Practice.placed_stroke(self, stroke: Int) -> List<Point> fails Refusal {
  claim succeeds == (0 <= stroke < @character.orders.stroke_count)
  claim if succeeds { is_shown_at(@placing(), @character.strokes[stroke], result) }

  points = @character.strokes.get(stroke) else fail :no_such_stroke
  @character.bounds.place(points, @round.placing)
}

// Returns the remarks on the final placing. There are none until the character is finished, or if
// no stroke was credited. They aren't mistakes.
export fn Practice.remarks(self) -> List<Remark> {
  claim result
    == if @prompt() is not none or @credited().size == 0 { [] } else { @placing().remarks() }

  if @round.turn is none and @round.cell.marks.any(mark => mark.credit is not none) {
    @round.placing.remarks()
  } else {
    []
  }
}

// Judges one stroke, given as the pen's points from touching the display to leaving it.
export fn Practice.attempt(edit self, points: [Point]) -> Feedback fails Refusal {
  spec before = old self
  spec has_bad_point = any point in points { not point.x.is_finite() or not point.y.is_finite() }
  claim identical(@character, before.character) and @is_following == before.is_following

  // Refusals.
  claim if fails { identical(self, before) }
  claim succeeds == (before.prompt() is not none and points.size > 0 and not has_bad_point)
  claim if fails refusal {
    match refusal {
      :finished => before.prompt() is none
      :no_points => points.size == 0
      :not_finite => has_bad_point
      :wrong_level_count | :not_following | :placing_not_finite | :no_such_stroke => false
    }
  }

  // The verdict and the credit, whose rules are in src/practice/verdicts.stet.
  claim if succeeds { before.calls_for(result.verdict, points) }
  claim if succeeds { @credits_just_what_is_correct(before, result) }

  // The next prompt, whose rules are in src/practice/turns.stet.
  claim if succeeds { result.next == @prompt() }
  claim if succeeds { before.moves_on_just_after_third_try(result) }
  claim if succeeds { @ends_turn_or_uses_try(before, result) }
  claim if succeeds and result.action is :hint | :demonstrate { before.raises_prompt(result) }

  // Each stroke's own help, whose rules are there too.
  claim if succeeds { @counts_against_one_stroke(before, result.verdict) }
  claim if succeeds { @settles_first_try(before, result.verdict) }
  claim if succeeds { @saves_level_of_written_stroke(before, result) }
  claim if succeeds { @lowers_only_on_first_try(before, result.verdict) }

  // The placing, whose rules are in src/practice/following.stet.
  claim if succeeds { @keeps_what_the_placing_needs(before, result.action) }
  claim @moves_placing_only_with_credit(before)

  turn = @round.turn else fail :finished
  if not points.all(is_finite) { fail :not_finite }
  drawn = Curve.through(points.map(point => @round.placing.undo(point))) else fail :no_points

  verdict = @judge(recognize(drawn, @character.models))
  action = match verdict {
    :correct(stroke) => @accept(stroke, drawn)
    else => @answer_mistake(turn, @stroke_to_teach(turn.prompt, verdict))
  }

  if @is_following and action is :accept { @follow() }
  Feedback { verdict, action, next: @prompt() }
}

// Rubs out the last accepted stroke, with its credit, and begins a new turn at the placing from
// before it. This isn't a mistake, and changes no stroke's help.
export fn Practice.take_back(edit self) -> TakenBack fails TakeBackRefusal {
  spec before = old self
  claim succeeds
    == (before.round.cell.written().last() is some(last) and before.credited().has(last))
  claim if fails refusal {
    identical(self, before)
      and refusal == if before.round.cell.written().is_empty() { :cell_empty } else { :filled_in }
  }

  // It removes the last accepted stroke, and no other.
  claim if succeeds {
    before.round.cell.written() == @round.cell.written() + [result.stroke]
      and before.credited() == @credited() + [result.stroke]
  }

  // The placing is the one that `attempt` kept for that stroke. Its ink goes with its mark.
  claim if succeeds {
    before.round.cell.marks.last() is some(Mark { credit: some(credit), .. })
      and identical(@round.placing, credit.placing_before)
      and identical(
        @round.cell.marks[..],
        before.round.cell.marks[..before.round.cell.marks.size - 1],
      )
  }

  claim if succeeds { @prompt() == result.next and @is_at_start_of_turn() }

  // It isn't a mistake, and it forgets none.
  claim @round.help == before.round.help
  claim identical(@character, before.character) and identical(@round.opening, before.round.opening)
  claim @is_following == before.is_following

  Mark { stroke, credit } = @round.cell.marks.last() else fail :cell_empty
  @round.placing = credit?.placing_before else fail :filled_in
  _ = @round.cell.marks.pop()

  turn = next_turn(@character, @round.cell, @round.help) else panic("the erased stroke is due")
  @round.turn = turn
  TakenBack { stroke, next: turn.prompt }
}

fn is_finite(point: Point) -> Bool { point.x.is_finite() and point.y.is_finite() }

spec fn Practice.is_at_start_of_round(self) -> Bool {
  @round.cell.marks.is_empty() and @is_at_start_of_turn() and every help in @round.help {
    help.began == help.saved and help.raised == help.saved and help.first_try is :pending
  }
}
