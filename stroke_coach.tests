import random
import ./src/handwriting {
  are_same, by_hand, characters, fire, is_within, moon, placing, sparse_pen, spring, stroke,
  strokes, ten, three, traced, truth, two, win, written_at,
}

fn practice_of(text: Str, help: Help = :unaided, other_orders: [List<Int>] = []) -> Practice {
  Practice.new(Character.new(strokes(text), other_orders), help)
}

fn following(text: Str, opening: Placing = teachers_placing) -> Practice {
  Practice.new_following(Character.new(strokes(text), []), :unaided, opening)
}

// 火 is taught with both dots first, and this teacher also allows it from left to right.
fn fire_practice() -> Practice { practice_of(fire, :unaided, [[0, 2, 1, 3]]) }

// Starts a character unaided, and traces its first strokes exactly.
fn after_tracing(text: Str, count: Int) -> Practice {
  var practice = practice_of(text)
  for model in strokes(text)[..count] { _ = practice.attempt(model) }
  practice
}

fn Practice.trace_shown(edit self, i: Int) -> Feedback { @attempt(@placed_stroke(i)) }

fn Practice.trace_backwards(edit self, i: Int) -> Feedback {
  @attempt(@placed_stroke(i).reversed())
}

// Makes a mark that's near no stroke.
fn Practice.stray(edit self, pen: F64 = sparse_pen) -> Feedback {
  @attempt(traced(stroke("150,150 190,170"), pen))
}

// Chooses a pen that reports just a stroke's own points, or one that reports many more.
fn each_pen() -> F64 { each(sparse_pen, 2.3, 1.0, 0.1) }

// Tries a drawing on a copy of the practice, from a pen that reports just these points and from
// ones that report many more. They have to get the same answer.
fn answer(practice: Practice, drawn: Str) -> Feedback {
  var sparse = copy practice
  feedback = sparse.attempt(stroke(drawn))
  expect (sparse.credited() != practice.credited()) == (feedback.verdict is :correct(_))
  for gap in [0.1, 0.4, 0.5, 1.0, 2.0, 2.3] {
    var dense = copy practice
    expect dense.attempt(traced(stroke(drawn), gap)) == feedback
  }

  feedback
}

fn first_hint(verdict: Verdict, stroke: Int) -> Feedback {
  Feedback { verdict, action: :hint, next: Prompt { stroke, help: :start_point } }
}

test "bad input is refused, and so is a stroke after the last" {
  var practice = fire_practice()
  expect practice.attempt([]) fails :no_points
  expect practice.attempt([Point { x: 0.5, y: F64.infinity() }]) fails :not_finite
  expect practice.attempt([Point { x: 0.0 / 0.0, y: 0.5 }]) fails :not_finite
  for points in strokes(fire) { _ = practice.attempt(points) }
  expect practice.prompt() is none
  expect practice.trace_shown(0) fails :finished
}

test "a refusal neither uses up a try at a demonstration nor gives one back" {
  var practice = practice_of(ten, :demonstration)
  for _ in 0..2 { _ = practice.stray() }
  expect practice.attempt([]) fails :no_points
  expect practice.attempt([Point { x: F64.nan(), y: 0.5 }]) fails :not_finite
  expect practice.take_back() fails :cell_empty
  expect practice.stray().action == :move_on(0)
}

fn Practice.write(edit self, at: Placing, model: [Point], pen: F64) -> Feedback {
  @attempt(traced(written_at(at, model), pen))
}

test "an opening placing is brought inside the cell, and the strokes are shown there" {
  var practice = following(ten, placing(0.5, 40.0, 0.0))
  expect is_within(1e-12, practice.placing(), placing(0.6, 27.2, 0.0))
  expect are_same(practice.placed_stroke(0), stroke("54.4,48.8 100,48.8"))
  expect practice.placed_stroke(each(2, -1, Int.max_value())) fails :no_such_stroke

  practice.start_again_at(placing(1.5, 0.0, 0.0))
  expect is_within(1e-12, practice.placing(), placing(1.2, 0.0, -0.4))
  largest = following(truth, placing(1.2, 0.0, 0.0)).placing()
  expect is_within(1e-3, largest, placing(1.099, 0.0, 0.55))
}

test "an opening placing that isn't finite is refused, and the round goes on as it was" {
  bad = placing(F64.nan(), 0.0, 0.0)
  var practice = following(ten, placing(0.7, 3.0, 0.0))
  _ = practice.trace_shown(0)
  _ = practice.stray()
  before = practice.placing()
  expect practice.start_again_at(bad) fails :placing_not_finite
  expect practice.placing() == before and practice.credited() == [0]
  expect practice.prompt() == Prompt { stroke: 1, help: :start_point }
  expect following(ten, bad) fails :placing_not_finite
}

test "without following, an opening placing is refused, and the teacher's points are shown" {
  var practice = after_tracing(truth, 2)
  expect practice.start_again_at(
    each(teachers_placing, placing(0.7, 0.0, 0.0))
  ) fails :not_following
  expect practice.credited() == [0, 1] and practice.placing() == placing(1.0, 0.0, 0.0)
  for i, model in strokes(truth) { expect practice.placed_stroke(i) == model }
}

test "a practice can resume with following" {
  character = Character.new(strokes(ten), [])
  small = placing(0.7, 2.0, -3.0)
  practice = Practice.resume_following(character, [:outline, :unaided], small)
  expect practice.placing() == small and practice.prompt() == Prompt { stroke: 0, help: :outline }
  expect Practice.resume_following(character, [:outline], small) fails :wrong_level_count
}

test "the limit on a stroke's place shrinks with the size" {
  practice = following(ten, placing(0.6, 0.0, 0.0))
  expect answer(practice, "27,56 73,56").verdict == :correct(0)
  expect answer(practice, "27,58 73,58").verdict == :wrong_shape(0)
}

test "at the largest size, a bow of 8% of the cell or a zigzag of 5% still earns no credit" {
  practice = following(ten, placing(1.2, 0.0, 0.0))
  expect answer(practice, "4,47 27,42.5 50,41 73,42.5 96,47").verdict == :correct(0)
  expect answer(practice, "4,47 27,41 50,39 73,41 96,47").verdict == :wrong_shape(0)
  expect answer(practice, "4,47 15,42 38,52 62,42 85,52 96,47").verdict == :wrong_shape(0)
}

test "a small 春 needs its opening placing, which lasts for one round" {
  pen = each_pen()
  small = placing(0.7, 0.0, 0.0)
  var practice = following(spring)
  expect practice.write(small, strokes(spring)[0], pen).verdict == :wrong_order(1)
  expect practice.placing() == teachers_placing

  practice.start_again_at(small)
  for i, model in strokes(spring) {
    expect practice.write(small, model, pen).verdict == :correct(i)
  }

  expect practice.remarks() == [:small]
  practice.start_again()
  expect practice.placing() == placing(1.0, 0.0, 0.0) and practice.remarks() == []
}

test "a round that opens at a small last placing refuses a full-size stroke" {
  var practice = following(three, placing(0.7, 0.0, 0.0))
  for i in 0..3 { _ = practice.trace_shown(i) }
  expect practice.remarks() == [:small]

  practice.start_again_at(practice.placing())
  expect practice.attempt(stroke("22,22 78,22")).verdict == :wrong_shape(0)
  practice.start_again()
  expect practice.attempt(stroke("22,22 78,22")).verdict == :correct(0)
}

// Returns a placing that may be out of range, or outside the cell.
fn any_placing(edit rng: random.Rng) -> Placing {
  placing(0.5 + 0.8 * rng.float(), 60.0 * rng.float() - 30.0, 60.0 * rng.float() - 30.0)
}

test "a drawing gets the answer that it would get with the placing undone" (seed: Int) {
  var rng = random.new(seed)
  text = characters[rng.below(characters.size)]
  models = strokes(text)
  var placed = following(text, any_placing(edit rng)), plain = practice_of(text)
  while plain.prompt() is some(asked) {
    model = models[if rng.chance(0.6) { asked.stroke } else { rng.below(models.size) }]
    var drawn = written_at(placing(1.0, 0.0, 20.0 * rng.float().powi(4)), model)
    drawn = by_hand(if rng.chance(0.2) { drawn.reversed() } else { drawn }, rng.below(1000))
    expect placed.attempt(written_at(placed.placing(), drawn)) == plain.attempt(drawn)
  }

  expect placed.credited() == plain.credited() and placed.help_levels() == plain.help_levels()
}

test "a point that overflows when the placing is undone is still just a stray mark" {
  var practice = following(ten, placing(0.6, 0.0, 0.0))
  far = F64.max_value()
  expect practice.attempt([Point { x: -far, y: far }, Point { x: far, y: -far }]).verdict
    == :unrecognized
}

const small_and_aside = Placing { size: 0.7, right: -0.08, down: -0.08 }

fn is_near(a: Placing, b: Placing) -> Bool {
  (a.size - b.size).abs() <= 0.03 and is_within(0.02, Placing { ..a, size: b.size }, b)
}

// Writes a character's strokes exactly, from the one that's asked for up to `end`.
fn Practice.write_up_to(edit self, end: Int, text: Str, at: Placing, pen: F64) {
  first = @prompt()?.stroke else panic("finished")
  for i in first..end {
    expect @write(at, strokes(text)[i], pen).verdict == :correct(i)
  }
}

test "a small 真 that's off center passes if it's followed, and not otherwise" {
  pen = each_pen()
  var practice = following(truth)
  practice.write_up_to(10, truth, small_and_aside, pen)
  expect is_near(practice.placing(), small_and_aside)
  expect practice.remarks() == [:small, :left, :high]

  var plain = practice_of(truth)
  plain.write_up_to(3, truth, small_and_aside, pen)
  expect plain.write(small_and_aside, strokes(truth)[3], pen).verdict != :correct(3)
  expect plain.placing() == placing(1.0, 0.0, 0.0)
}

test "mistakes are told apart at the child's placing, and don't move it" {
  pen = each_pen()
  models = strokes(truth)
  var practice = following(truth)
  practice.write_up_to(4, truth, small_and_aside, pen)
  before = practice.placing()

  steps = [models[5], models[4].reversed(), models[3][..2]].map(
    model => practice.write(small_and_aside, model, pen)
  )
  expect steps.map(step => step.verdict) == [:wrong_order(5), :wrong_direction(4), :wrong_shape(3)]
  expect steps.map(step => step.action) == [:hint, :hint, :demonstrate]
  expect practice.placing() == before and practice.remarks() == []
  expect practice.attempt(traced(practice.placed_stroke(4), pen)).verdict == :correct(4)
}

test "a fill-in doesn't move the placing, and the child carries on there" {
  pen = each_pen()
  var practice = following(truth)
  practice.write_up_to(4, truth, small_and_aside, pen)
  before = practice.placing()

  steps = List.filled_by(6, _ => practice.stray(pen))
  expect steps[5].action == :move_on(4) and practice.placing() == before
  practice.write_up_to(10, truth, small_and_aside, pen)
  expect practice.credited().size == 9 and practice.remarks() == [:small, :left, :high]
}

test "the character stays in the cell when the child's writing runs out of it" {
  pen = each_pen()
  var practice = following(ten)
  expect practice.attempt(traced(stroke("12,60 88,60"), pen)).verdict == :correct(0)
  expect are_same(practice.placed_stroke(1), stroke("50,18 50,100"))
  expect practice.attempt(traced(stroke("50,22 50,104"), pen)).verdict == :correct(1)
  expect practice.remarks() == [:low]
}

test "a character that's traced in the teacher's place stays there" {
  var practice = following(truth)
  practice.write_up_to(10, truth, teachers_placing, each_pen())
  expect is_near(practice.placing(), placing(1.0, 0.0, 0.0)) and practice.remarks() == []
}

test "a character that's all filled in keeps its opening placing, and gets no remarks" {
  var practice = following(ten, placing(0.6, 0.0, 0.0))
  for _ in 0..12 { _ = practice.stray() }
  expect practice.prompt() is none
  expect practice.placing() == placing(0.6, 0.0, 0.0) and practice.remarks() == []
}

test "a character with remarks earns credit and less help like any other" {
  character = Character.new(strokes(ten), [])
  var practice = Practice.new_following(character, :outline, small_and_aside)
  practice.write_up_to(2, ten, small_and_aside, 1.0)
  expect practice.remarks() == [:small, :left, :high]
  expect practice.credited() == [0, 1] and practice.help_levels() == [:start_point, :start_point]
}

test "a whole character that's written exactly ends at its own placing, wherever it opened" {
  text = each("12,48 88,48", ten, fire)
  var practice = following(text, placing(each(0.7, 1.0), 0.0, 0.0))
  practice.write_up_to(strokes(text).size, text, placing(0.8, 5.0, -3.0), sparse_pen)
  expect practice.placing() == placing(0.8, 5.0, -3.0) and practice.remarks() == []
}

test "an earlier round's strokes play no part in the fit" {
  var practice = following(truth, small_and_aside)
  practice.write_up_to(6, truth, small_and_aside, sparse_pen)
  practice.start_again()
  practice.write_up_to(1, truth, teachers_placing, sparse_pen)
  expect practice.placing() == teachers_placing
}

test "an opening dot that's a quarter too short or half too long doesn't throw the rest off" {
  var practice = following(fire)
  dot = stroke(each("22.9,37.1 28.1,49.9", "20.2,30.7 30.8,56.3"))
  expect practice.attempt(dot).verdict == :correct(0)
  practice.write_up_to(4, fire, teachers_placing, sparse_pen)
}

test "wherever it's shown, a trace is accepted in its turn and is out of turn otherwise" (
  seed: Int,
) {
  var rng = random.new(seed)
  text = characters[rng.below(characters.size)]
  var practice = following(text, any_placing(edit rng))
  pen = 0.5 + 3.0 * rng.float()
  while practice.prompt() is some(asked) {
    for i in 0..strokes(text).size {
      expect practice.placed_stroke(i).all(point => 0.0 <= point.x <= 1.0 and 0.0 <= point.y <= 1.0)
      expect are_same(practice.placed_stroke(i), written_at(practice.placing(), strokes(text)[i]))
    }

    for i in [asked.stroke, rng.below(strokes(text).size)] {
      var trial = copy practice
      expect trial.attempt(traced(practice.placed_stroke(i), pen)).verdict
        == if i == asked.stroke { :correct(i) } else { :wrong_order(i) }
    }

    // A careless stroke pulls the placing about, but only if it's credited.
    before = practice.placing()
    careless = written_at(placing(0.9 + 0.2 * rng.float(), 3.0, 3.0), strokes(text)[asked.stroke])
    feedback = practice.attempt(by_hand(written_at(before, careless), rng.below(1000)))
    if feedback.action is not :accept { expect practice.placing() == before }
  }
}

// Where a simulated child writes. In a small character, a hand may stray less, or as far as ever.
type Writer = in_teachers_place | hand_to_scale | hand_at_full_size

fn careful_placing(character: Character, edit rng: random.Rng) -> Placing {
  loop {
    at = placing(0.7 + 0.4 * rng.float(), 20.0 * rng.float() - 10.0, 20.0 * rng.float() - 10.0)
    if character.bounds.confine(at) == at { return at }
  }
}

// Returns how many strokes are accepted before the first mistake. Each strays in its own way.
fn accepted_in_a_row(character: Character, text: Str, writer: Writer, edit rng: random.Rng) -> Int {
  at = if writer is :in_teachers_place {
    teachers_placing
  } else {
    careful_placing(character, edit rng)
  }

  var practice = Practice.new_following(character, :unaided, teachers_placing)
  for model in strokes(text) {
    seed = rng.below(1_000_000_000)
    drawn = match writer {
      :in_teachers_place | :hand_to_scale => written_at(at, by_hand(model, seed))
      :hand_at_full_size => by_hand(written_at(at, model), seed)
    }

    if practice.attempt(drawn).action is not :accept { break }
  }

  practice.credited().size
}

// Of `count` characters whose first stroke is accepted, returns how many have a mistake later.
fn spoiled_count(text: Str, writer: Writer, count: Int, edit rng: random.Rng) -> Int {
  character = Character.new(strokes(text), [])
  var begun = 0, spoiled = 0
  while begun < count {
    accepted = accepted_in_a_row(character, text, writer, edit rng)
    if accepted > 0 { begun += 1 }
    if 0 < accepted < strokes(text).size { spoiled += 1 }
  }

  spoiled
}

test "98 in 100 careful characters are finished without a mistake, wherever they're written" {
  set_time_limit(120s)
  writer = each(Writer.all)
  var rng = random.new(14), spoiled = 0
  for text in characters { spoiled += spoiled_count(text, writer, 100, edit rng) }
  expect spoiled <= 2 * characters.size
}

test "the placing doesn't chase a careful hand that's writing 真 in the teacher's place" {
  set_time_limit(120s)
  var rng = random.new(14)
  expect spoiled_count(truth, :in_teachers_place, 1000, edit rng) <= 10
}

fn taken_back(stroke: Int, next: Int, help: Help = :unaided) -> TakenBack {
  TakenBack { stroke, next: Prompt { stroke: next, help } }
}

test "a stroke that's taken back is due again" {
  var practice = after_tracing(three, 2)
  expect practice.take_back() == taken_back(1, next: 1)
  expect practice.prompt() == Prompt { stroke: 1, help: :unaided } and practice.credited() == [0]
  expect practice.trace_shown(2) == first_hint(:wrong_order(2), 1)
}

test "a finished character can be taken back a stroke at a time, to the empty cell" {
  var practice = after_tracing(three, 3)
  expect practice.prompt() is none
  for i in [2, 1, 0] {
    expect practice.take_back() == taken_back(i, next: i) and practice.prompt()?.stroke == i
  }

  expect practice.take_back() fails :cell_empty
  expect practice.prompt() == Prompt { stroke: 0, help: :unaided }
}

test "taking back passes over a later mistake, which still counts against its own stroke" {
  var practice = after_tracing(three, 1)
  _ = practice.stray()
  expect practice.take_back() == taken_back(0, next: 0)
  expect practice.prompt() == Prompt { stroke: 0, help: :unaided }
  expect practice.trace_shown(0).next == Prompt { stroke: 1, help: :start_point }
}

test "after taking back, the child may choose another listed order" {
  var practice = practice_of(ten, :unaided, [[1, 0]])
  _ = practice.trace_shown(0)
  _ = practice.take_back()
  feedback = practice.trace_shown(1)
  expect feedback.verdict == :correct(1) and feedback.next?.stroke == 0
  expect practice.take_back() == taken_back(1, next: 0) and practice.prompt()?.stroke == 0
}

test "a fill-in can't be taken back, but a stroke after it can" {
  var practice = after_tracing(three, 1)
  expect List.filled_by(6, _ => practice.stray().action)[5] == :move_on(1)
  expect practice.take_back() fails :filled_in
  expect practice.prompt()?.stroke == 2

  _ = practice.trace_shown(2)
  expect practice.take_back() == taken_back(2, next: 2)
  expect practice.take_back() fails :filled_in
  expect practice.credited() == [0]
}

test "taking back a first stroke that's too short restores the placing" {
  var practice = following(two)
  expect practice.attempt(stroke("36,32 64,30")).verdict == :correct(0)
  expect practice.placing().size < 0.7
  expect practice.take_back().stroke == 0 and practice.placing() == placing(1.0, 0.0, 0.0)
  expect practice.placed_stroke(1) == stroke("10,72 90,70")
  expect practice.trace_shown(1).verdict == :wrong_order(1)
}

test "taking back the last stroke restores the placing, and withdraws the remarks" {
  small = placing(0.7, 0.0, 0.0)
  var practice = following(ten, small)
  _ = practice.trace_shown(0)
  expect practice.placing() == small
  expect practice.attempt(stroke("53,22 53,82")).verdict == :correct(1)
  expect practice.placing() != small and practice.prompt() is none
  expect practice.remarks() == [:small]

  expect practice.take_back().stroke == 1
  expect practice.placing() == small and practice.remarks() == []
  _ = practice.trace_shown(1)
  expect practice.placing() == small and practice.remarks() == [:small]
}

test "taking back never reaches into an earlier round" {
  var practice = after_tracing(three, 1)
  practice.start_again()
  expect practice.take_back() fails :cell_empty

  var followed = following(three)
  _ = followed.trace_shown(0)
  followed.start_again_at(placing(0.7, 0.0, 0.0))
  expect followed.take_back() fails :cell_empty
}

test "rewriting a stroke earns one credit and one level less help, however often it's done" {
  var practice = practice_of(ten, :demonstration)
  for _ in 0..4 {
    _ = practice.trace_shown(0)
    expect practice.credited() == [0] and practice.help_levels() == [:outline, :demonstration]
    expect practice.take_back() == taken_back(0, next: 0, help: :demonstration)
    expect practice.credited() == [] and practice.help_levels() == [:outline, :demonstration]
  }

  practice.start_again()
  expect practice.prompt() == Prompt { stroke: 0, help: :outline }
}

test "a right first try keeps its lower level after erasing and a slip, but not after a fill-in" {
  var mended = practice_of(two, :outline)
  _ = mended.trace_shown(0)
  _ = mended.take_back()
  var stuck = copy mended

  expect mended.stray().action == :demonstrate
  expect mended.help_levels() == [:start_point, :outline]
  for i in 0..2 { _ = mended.trace_shown(i) }
  expect mended.help_levels() == [:start_point, :start_point]

  expect List.filled_by(4, _ => stuck.stray().action)[3] == :move_on(0)
  expect stuck.help_levels()[0] == :demonstration
}

test "after a wrong first try, mistakes count both before and after the stroke is taken back" {
  (slips, level) = each((0, Help.start_point), (2, Help.outline))
  var practice = practice_of(two, :start_point)
  _ = practice.stray()
  _ = practice.trace_shown(0)
  expect practice.take_back() == taken_back(0, next: 0, help: :outline)
  for _ in 0..slips { _ = practice.stray() }
  _ = practice.trace_shown(0)
  expect practice.help_levels()[0] == level
}

test "a right first try counts for its own round only" {
  var practice = practice_of(two, :outline)
  _ = practice.trace_shown(0)
  practice.start_again()
  _ = practice.stray()
  _ = practice.trace_shown(0)
  expect practice.help_levels()[0] == :start_point
}

test "the turn after taking back has three tries at a demonstration" {
  var practice = practice_of(ten)
  for _ in 0..5 { _ = practice.stray() }
  _ = practice.trace_shown(0)
  for _ in 0..5 { _ = practice.stray() }
  expect practice.take_back() == taken_back(0, next: 0, help: :demonstration)
  expect List.filled_by(3, _ => practice.stray().action)
    == [:demonstrate, :demonstrate, :move_on(0)]
}

// A stroke in the cell, and the practice from just before it was added.
data Remembered { stroke: Int, is_childs: Bool, before: Practice }

fn verdicts(practice: Practice, drawings: [List<Point>]) -> List<Verdict> {
  drawings.map(drawn => {
    var trial = copy practice
    trial.attempt(drawn).verdict
  })
}

// Returns a stroke of 火 that's careless enough to move the placing, and sometimes to be refused.
fn careless(practice: Practice, i: Int, edit rng: random.Rng) -> List<Point> {
  off = placing(0.85 + 0.3 * rng.float(), 16.0 * rng.float() - 8.0, 16.0 * rng.float() - 8.0)
  by_hand(written_at(off, practice.placed_stroke(i)), rng.below(1000))
}

fn check_take_back(edit practice: Practice, edit cell: List<Remembered>, edit rng: random.Rng) {
  untouched = copy practice
  if cell.last()?.is_childs != true {
    if cell.is_empty() {
      expect practice.take_back() fails :cell_empty
    } else {
      expect practice.take_back() fails :filled_in
    }

    expect practice == untouched
    return
  }

  mark = cell.pop() else panic("the cell is empty")
  taken = practice.take_back()
  expect taken.stroke == mark.stroke and practice.prompt() == taken.next
  expect practice.credited() == mark.before.credited() and practice.remarks() == []
  expect practice.placing() == mark.before.placing()
  expect practice.help_levels() == untouched.help_levels()

  drawings = List.filled_by(4, i => careless(mark.before, i, edit rng))
  expect verdicts(practice, drawings) == verdicts(mark.before, drawings)

  // The erased ink plays no part in the next fit.
  var now = copy practice, then = copy mark.before
  _ = now.attempt(drawings[taken.next.stroke])
  _ = then.attempt(drawings[taken.next.stroke])
  expect now.placing() == then.placing()
}

test "taking back returns to the cell as it was, whatever has happened since" (seed: Int) {
  var rng = random.new(seed), cell = List<Remembered>()
  character = Character.new(strokes(fire), [[0, 2, 1, 3], [2, 3, 0, 1]])
  var practice = if rng.chance(0.8) {
    Practice.new_following(character, :outline, any_placing(edit rng))
  } else {
    Practice.new(character, :outline)
  }

  for _ in 0..40 {
    if rng.chance(0.05) {
      practice.start_again()
      cell.clear()
    } else if rng.chance(0.7) and practice.prompt() is some(asked) {
      before = copy practice
      drawn =
        careless(practice, if rng.chance(0.5) { asked.stroke } else { rng.below(4) }, edit rng)
      feedback = practice.attempt(drawn)
      if feedback.verdict is :correct(stroke) {
        cell.push(Remembered { stroke, is_childs: true, before })
      }

      if feedback.action is :move_on(stroke) {
        cell.push(Remembered { stroke, is_childs: false, before })
      }
    } else {
      check_take_back(edit practice, edit cell, edit rng)
    }
  }
}

test "a first stroke that's far too short does no harm once it's taken back" {
  text = each(characters)
  seed = each(0..5)
  first = strokes(text)[0]
  short = first.map(point => Point {
    x: 0.6 * point.x + 0.2 * (first[0].x + first[1].x),
    y: 0.6 * point.y + 0.2 * (first[0].y + first[1].y),
  })

  var erased = following(text), fresh = following(text)
  expect erased.attempt(short).verdict == :correct(0)
  expect erased.placing().size < 1.0
  _ = erased.take_back()

  for model in strokes(text) {
    drawn = by_hand(model, seed)
    expect erased.attempt(drawn) == fresh.attempt(drawn) and erased.placing() == fresh.placing()
  }
}
