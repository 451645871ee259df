import random
import /src/handwriting {
  by_hand, characters, fire, placing, stroke, strokes, ten, three, two, written_at,
}

fn taken_back(stroke: Int, next: Int, help: Help = :unaided) -> TakenBack {
  TakenBack { stroke, next: Prompt { stroke: next, help } }
}

test "a stroke that's taken back is due again" {
  var practice = after_tracing(three, 2)
  expect practice.take_back() == taken_back(1, next: 1)
  expect practice.prompt() == Prompt { stroke: 1, help: :unaided } and practice.credited() == [0]
  expect practice.trace_shown(2) == first_hint(:wrong_order(2), 1)
}

test "a finished character can be taken back a stroke at a time, to the empty cell" {
  var practice = after_tracing(three, 3)
  expect practice.prompt() is none
  for i in [2, 1, 0] {
    expect practice.take_back() == taken_back(i, next: i) and practice.prompt()?.stroke == i
  }

  expect practice.take_back() fails :cell_empty
  expect practice.prompt() == Prompt { stroke: 0, help: :unaided }
}

test "taking back passes over a later mistake, which still counts against its own stroke" {
  var practice = after_tracing(three, 1)
  _ = practice.stray()
  expect practice.take_back() == taken_back(0, next: 0)
  expect practice.prompt() == Prompt { stroke: 0, help: :unaided }
  expect practice.trace_shown(0).next == Prompt { stroke: 1, help: :start_point }
}

test "after taking back, the child may choose another listed order" {
  var practice = practice_of(ten, :unaided, [[1, 0]])
  _ = practice.trace_shown(0)
  _ = practice.take_back()
  feedback = practice.trace_shown(1)
  expect feedback.verdict == :correct(1) and feedback.next?.stroke == 0
  expect practice.take_back() == taken_back(1, next: 0) and practice.prompt()?.stroke == 0
}

test "a fill-in can't be taken back, but a stroke after it can" {
  var practice = after_tracing(three, 1)
  expect List.filled_by(6, _ => practice.stray().action)[5] == :move_on(1)
  expect practice.take_back() fails :filled_in
  expect practice.prompt()?.stroke == 2

  _ = practice.trace_shown(2)
  expect practice.take_back() == taken_back(2, next: 2)
  expect practice.take_back() fails :filled_in
  expect practice.credited() == [0]
}

test "taking back a first stroke that's too short restores the placing" {
  var practice = following(two)
  expect practice.attempt(stroke("36,32 64,30")).verdict == :correct(0)
  expect practice.placing().size < 0.7
  expect practice.take_back().stroke == 0 and practice.placing() == placing(1.0, 0.0, 0.0)
  expect practice.placed_stroke(1) == stroke("10,72 90,70")
  expect practice.trace_shown(1).verdict == :wrong_order(1)
}

test "taking back the last stroke restores the placing, and withdraws the remarks" {
  small = placing(0.7, 0.0, 0.0)
  var practice = following(ten, small)
  _ = practice.trace_shown(0)
  expect practice.placing() == small
  expect practice.attempt(stroke("53,22 53,82")).verdict == :correct(1)
  expect practice.placing() != small and practice.prompt() is none
  expect practice.remarks() == [:small]

  expect practice.take_back().stroke == 1
  expect practice.placing() == small and practice.remarks() == []
  _ = practice.trace_shown(1)
  expect practice.placing() == small and practice.remarks() == [:small]
}

test "taking back never reaches into an earlier round" {
  var practice = after_tracing(three, 1)
  practice.start_again()
  expect practice.take_back() fails :cell_empty

  var followed = following(three)
  _ = followed.trace_shown(0)
  followed.start_again_at(placing(0.7, 0.0, 0.0))
  expect followed.take_back() fails :cell_empty
}

test "rewriting a stroke earns one credit and one level less help, however often it's done" {
  var practice = practice_of(ten, :demonstration)
  for _ in 0..4 {
    _ = practice.trace_shown(0)
    expect practice.credited() == [0] and practice.help_levels() == [:outline, :demonstration]
    expect practice.take_back() == taken_back(0, next: 0, help: :demonstration)
    expect practice.credited() == [] and practice.help_levels() == [:outline, :demonstration]
  }

  practice.start_again()
  expect practice.prompt() == Prompt { stroke: 0, help: :outline }
}

test "a right first try keeps its lower level after erasing and a slip, but not after a fill-in" {
  var mended = practice_of(two, :outline)
  _ = mended.trace_shown(0)
  _ = mended.take_back()
  var stuck = copy mended

  expect mended.stray().action == :demonstrate
  expect mended.help_levels() == [:start_point, :outline]
  for i in 0..2 { _ = mended.trace_shown(i) }
  expect mended.help_levels() == [:start_point, :start_point]

  expect List.filled_by(4, _ => stuck.stray().action)[3] == :move_on(0)
  expect stuck.help_levels()[0] == :demonstration
}

test "after a wrong first try, mistakes count both before and after the stroke is taken back" {
  (slips, level) = each((0, Help.start_point), (2, Help.outline))
  var practice = practice_of(two, :start_point)
  _ = practice.stray()
  _ = practice.trace_shown(0)
  expect practice.take_back() == taken_back(0, next: 0, help: :outline)
  for _ in 0..slips { _ = practice.stray() }
  _ = practice.trace_shown(0)
  expect practice.help_levels()[0] == level
}

test "a right first try counts for its own round only" {
  var practice = practice_of(two, :outline)
  _ = practice.trace_shown(0)
  practice.start_again()
  _ = practice.stray()
  _ = practice.trace_shown(0)
  expect practice.help_levels()[0] == :start_point
}

test "the turn after taking back has three tries at a demonstration" {
  var practice = practice_of(ten)
  for _ in 0..5 { _ = practice.stray() }
  _ = practice.trace_shown(0)
  for _ in 0..5 { _ = practice.stray() }
  expect practice.take_back() == taken_back(0, next: 0, help: :demonstration)
  expect List.filled_by(3, _ => practice.stray().action)
    == [:demonstrate, :demonstrate, :move_on(0)]
}

// A stroke in the cell, and the practice from just before it was added.
data Snapshot { stroke: Int, is_childs: Bool, before: Practice }

fn verdicts(practice: Practice, drawings: [List<Point>]) -> List<Verdict> {
  drawings.map(drawn => {
    var trial = copy practice
    trial.attempt(drawn).verdict
  })
}

// Returns a stroke of 火 that's careless enough to move the placing, and sometimes to be refused.
fn careless(practice: Practice, i: Int, edit rng: random.Rng) -> List<Point> {
  off = placing(0.85 + 0.3 * rng.float(), 16.0 * rng.float() - 8.0, 16.0 * rng.float() - 8.0)
  by_hand(written_at(off, practice.placed_stroke(i)), rng.below(1000))
}

fn check_take_back(edit practice: Practice, edit cell: List<Snapshot>, edit rng: random.Rng) {
  untouched = copy practice
  if cell.last()?.is_childs != true {
    if cell.is_empty() {
      expect practice.take_back() fails :cell_empty
    } else {
      expect practice.take_back() fails :filled_in
    }

    expect practice == untouched
    return
  }

  mark = cell.pop() else panic("the cell is empty")
  taken = practice.take_back()
  expect taken.stroke == mark.stroke and practice.prompt() == taken.next
  expect practice.credited() == mark.before.credited() and practice.remarks() == []
  expect practice.placing() == mark.before.placing()
  expect practice.help_levels() == untouched.help_levels()

  drawings = List.filled_by(4, i => careless(mark.before, i, edit rng))
  expect verdicts(practice, drawings) == verdicts(mark.before, drawings)

  // The erased ink plays no part in the next fit.
  var now = copy practice, then = copy mark.before
  _ = now.attempt(drawings[taken.next.stroke])
  _ = then.attempt(drawings[taken.next.stroke])
  expect now.placing() == then.placing()
}

test "taking back returns to the cell as it was, whatever has happened since" (seed: Int) {
  var rng = random.new(seed), cell = List<Snapshot>()
  character = Character.new(strokes(fire), [[0, 2, 1, 3], [2, 3, 0, 1]])
  var practice = if rng.chance(0.8) {
    Practice.new_following(character, :outline, any_placing(edit rng))
  } else {
    Practice.new(character, :outline)
  }

  for _ in 0..40 {
    if rng.chance(0.05) {
      practice.start_again()
      cell.clear()
    } else if rng.chance(0.7) and practice.prompt() is some(asked) {
      before = copy practice
      drawn =
        careless(practice, if rng.chance(0.5) { asked.stroke } else { rng.below(4) }, edit rng)
      feedback = practice.attempt(drawn)
      if feedback.verdict is :correct(stroke) {
        cell.push(Snapshot { stroke, is_childs: true, before })
      }

      if feedback.action is :move_on(stroke) {
        cell.push(Snapshot { stroke, is_childs: false, before })
      }
    } else {
      check_take_back(edit practice, edit cell, edit rng)
    }
  }
}

test "a first stroke that's far too short does no harm once it's taken back" {
  text = each(characters)
  seed = each(0..5)
  first = strokes(text)[0]
  short = first.map(point => Point {
    x: 0.6 * point.x + 0.2 * (first[0].x + first[1].x),
    y: 0.6 * point.y + 0.2 * (first[0].y + first[1].y),
  })

  var erased = following(text), fresh = following(text)
  expect erased.attempt(short).verdict == :correct(0)
  expect erased.placing().size < 1.0
  _ = erased.take_back()

  for model in strokes(text) {
    drawn = by_hand(model, seed)
    expect erased.attempt(drawn) == fresh.attempt(drawn) and erased.placing() == fresh.placing()
  }
}
