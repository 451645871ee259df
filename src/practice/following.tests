import random
import /src/handwriting {
  are_same, by_hand, characters, fire, is_within, placing, sparse_pen, spring, stroke, strokes, ten,
  three, traced, truth, written_at,
}

// Chooses a pen that reports just a stroke's own points, or one that reports many more.
fn each_pen() -> F64 { each(sparse_pen, 2.3, 1.0, 0.1) }

fn Practice.write(edit self, at: Placing, model: [Point], pen: F64) -> Feedback {
  @attempt(traced(written_at(at, model), pen))
}

test "an opening placing is brought inside the cell, and the strokes are shown there" {
  var practice = following(ten, placing(0.5, 40.0, 0.0))
  expect is_within(1e-12, practice.placing(), placing(0.6, 27.2, 0.0))
  expect are_same(practice.placed_stroke(0), stroke("54.4,48.8 100,48.8"))
  expect practice.placed_stroke(each(2, -1, Int.max_value())) fails :no_such_stroke

  practice.start_again_at(placing(1.5, 0.0, 0.0))
  expect is_within(1e-12, practice.placing(), placing(1.2, 0.0, -0.4))
  largest = following(truth, placing(1.2, 0.0, 0.0)).placing()
  expect is_within(1e-3, largest, placing(1.099, 0.0, 0.55))
}

test "an opening placing that isn't finite is refused, and the round goes on as it was" {
  bad = placing(F64.nan(), 0.0, 0.0)
  var practice = following(ten, placing(0.7, 3.0, 0.0))
  _ = practice.trace_shown(0)
  _ = practice.stray()
  before = practice.placing()
  expect practice.start_again_at(bad) fails :placing_not_finite
  expect practice.placing() == before and practice.credited() == [0]
  expect practice.prompt() == Prompt { stroke: 1, help: :start_point }
  expect following(ten, bad) fails :placing_not_finite
}

test "without following, an opening placing is refused, and the teacher's points are shown" {
  var practice = after_tracing(truth, 2)
  expect practice.start_again_at(
    each(teachers_placing, placing(0.7, 0.0, 0.0))
  ) fails :not_following
  expect practice.credited() == [0, 1] and practice.placing() == placing(1.0, 0.0, 0.0)
  for i, model in strokes(truth) { expect practice.placed_stroke(i) == model }
}

test "a practice can resume with following" {
  character = Character.new(strokes(ten), [])
  small = placing(0.7, 2.0, -3.0)
  practice = Practice.resume_following(character, [:outline, :unaided], small)
  expect practice.placing() == small and practice.prompt() == Prompt { stroke: 0, help: :outline }
  expect Practice.resume_following(character, [:outline], small) fails :wrong_level_count
}

test "the limit on a stroke's place shrinks with the size" {
  practice = following(ten, placing(0.6, 0.0, 0.0))
  expect answer(practice, "27,56 73,56").verdict == :correct(0)
  expect answer(practice, "27,58 73,58").verdict == :wrong_shape(0)
}

test "at the largest size, a bow of 8% of the cell or a zigzag of 5% still earns no credit" {
  practice = following(ten, placing(1.2, 0.0, 0.0))
  expect answer(practice, "4,47 27,42.5 50,41 73,42.5 96,47").verdict == :correct(0)
  expect answer(practice, "4,47 27,41 50,39 73,41 96,47").verdict == :wrong_shape(0)
  expect answer(practice, "4,47 15,42 38,52 62,42 85,52 96,47").verdict == :wrong_shape(0)
}

test "a small 春 needs its opening placing, which lasts for one round" {
  pen = each_pen()
  small = placing(0.7, 0.0, 0.0)
  var practice = following(spring)
  expect practice.write(small, strokes(spring)[0], pen).verdict == :wrong_order(1)
  expect practice.placing() == teachers_placing

  practice.start_again_at(small)
  for i, model in strokes(spring) {
    expect practice.write(small, model, pen).verdict == :correct(i)
  }

  expect practice.remarks() == [:small]
  practice.start_again()
  expect practice.placing() == placing(1.0, 0.0, 0.0) and practice.remarks() == []
}

test "a round that opens at a small last placing refuses a full-size stroke" {
  var practice = following(three, placing(0.7, 0.0, 0.0))
  for i in 0..3 { _ = practice.trace_shown(i) }
  expect practice.remarks() == [:small]

  practice.start_again_at(practice.placing())
  expect practice.attempt(stroke("22,22 78,22")).verdict == :wrong_shape(0)
  practice.start_again()
  expect practice.attempt(stroke("22,22 78,22")).verdict == :correct(0)
}

test "a drawing gets the answer that it would get with the placing undone" (seed: Int) {
  var rng = random.new(seed)
  text = characters[rng.below(characters.size)]
  models = strokes(text)
  var placed = following(text, any_placing(edit rng)), plain = practice_of(text)
  while plain.prompt() is some(asked) {
    model = models[if rng.chance(0.6) { asked.stroke } else { rng.below(models.size) }]
    var drawn = written_at(placing(1.0, 0.0, 20.0 * rng.float().powi(4)), model)
    drawn = by_hand(if rng.chance(0.2) { drawn.reversed() } else { drawn }, rng.below(1000))
    expect placed.attempt(written_at(placed.placing(), drawn)) == plain.attempt(drawn)
  }

  expect placed.credited() == plain.credited() and placed.help_levels() == plain.help_levels()
}

test "a point that overflows when the placing is undone is still just a stray mark" {
  var practice = following(ten, placing(0.6, 0.0, 0.0))
  far = F64.max_value()
  expect practice.attempt([Point { x: -far, y: far }, Point { x: far, y: -far }]).verdict
    == :unrecognized
}

const small_and_aside = Placing { size: 0.7, right: -0.08, down: -0.08 }

fn is_near(a: Placing, b: Placing) -> Bool {
  (a.size - b.size).abs() <= 0.03 and is_within(0.02, Placing { ..a, size: b.size }, b)
}

// Writes a character's strokes exactly, from the one that's asked for up to `end`.
fn Practice.write_up_to(edit self, end: Int, text: Str, at: Placing, pen: F64) {
  first = @prompt()?.stroke else panic("finished")
  for i in first..end {
    expect @write(at, strokes(text)[i], pen).verdict == :correct(i)
  }
}

test "a small 真 that's off center passes if it's followed, and not otherwise" {
  pen = each_pen()
  var practice = following(truth)
  practice.write_up_to(10, truth, small_and_aside, pen)
  expect is_near(practice.placing(), small_and_aside)
  expect practice.remarks() == [:small, :left, :high]

  var plain = practice_of(truth)
  plain.write_up_to(3, truth, small_and_aside, pen)
  expect plain.write(small_and_aside, strokes(truth)[3], pen).verdict != :correct(3)
  expect plain.placing() == placing(1.0, 0.0, 0.0)
}

test "mistakes are told apart at the child's placing, and don't move it" {
  pen = each_pen()
  models = strokes(truth)
  var practice = following(truth)
  practice.write_up_to(4, truth, small_and_aside, pen)
  before = practice.placing()

  steps = [models[5], models[4].reversed(), models[3][..2]].map(
    model => practice.write(small_and_aside, model, pen)
  )
  expect steps.map(step => step.verdict) == [:wrong_order(5), :wrong_direction(4), :wrong_shape(3)]
  expect steps.map(step => step.action) == [:hint, :hint, :demonstrate]
  expect practice.placing() == before and practice.remarks() == []
  expect practice.attempt(traced(practice.placed_stroke(4), pen)).verdict == :correct(4)
}

test "a fill-in doesn't move the placing, and the child carries on there" {
  pen = each_pen()
  var practice = following(truth)
  practice.write_up_to(4, truth, small_and_aside, pen)
  before = practice.placing()

  steps = List.filled_by(6, _ => practice.stray(pen))
  expect steps[5].action == :move_on(4) and practice.placing() == before
  practice.write_up_to(10, truth, small_and_aside, pen)
  expect practice.credited().size == 9 and practice.remarks() == [:small, :left, :high]
}

test "the character stays in the cell when the child's writing runs out of it" {
  pen = each_pen()
  var practice = following(ten)
  expect practice.attempt(traced(stroke("12,60 88,60"), pen)).verdict == :correct(0)
  expect are_same(practice.placed_stroke(1), stroke("50,18 50,100"))
  expect practice.attempt(traced(stroke("50,22 50,104"), pen)).verdict == :correct(1)
  expect practice.remarks() == [:low]
}

test "a character that's traced in the teacher's place stays there" {
  var practice = following(truth)
  practice.write_up_to(10, truth, teachers_placing, each_pen())
  expect is_near(practice.placing(), placing(1.0, 0.0, 0.0)) and practice.remarks() == []
}

test "a character that's all filled in keeps its opening placing, and gets no remarks" {
  var practice = following(ten, placing(0.6, 0.0, 0.0))
  for _ in 0..12 { _ = practice.stray() }
  expect practice.prompt() is none
  expect practice.placing() == placing(0.6, 0.0, 0.0) and practice.remarks() == []
}

test "a character with remarks earns credit and less help like any other" {
  character = Character.new(strokes(ten), [])
  var practice = Practice.new_following(character, :outline, small_and_aside)
  practice.write_up_to(2, ten, small_and_aside, 1.0)
  expect practice.remarks() == [:small, :left, :high]
  expect practice.credited() == [0, 1] and practice.help_levels() == [:start_point, :start_point]
}

test "a whole character that's written exactly ends at its own placing, wherever it opened" {
  text = each("12,48 88,48", ten, fire)
  var practice = following(text, placing(each(0.7, 1.0), 0.0, 0.0))
  practice.write_up_to(strokes(text).size, text, placing(0.8, 5.0, -3.0), sparse_pen)
  expect practice.placing() == placing(0.8, 5.0, -3.0) and practice.remarks() == []
}

test "an earlier round's strokes play no part in the fit" {
  var practice = following(truth, small_and_aside)
  practice.write_up_to(6, truth, small_and_aside, sparse_pen)
  practice.start_again()
  practice.write_up_to(1, truth, teachers_placing, sparse_pen)
  expect practice.placing() == teachers_placing
}

test "an opening dot that's a quarter too short or half too long doesn't throw the rest off" {
  var practice = following(fire)
  dot = stroke(each("22.9,37.1 28.1,49.9", "20.2,30.7 30.8,56.3"))
  expect practice.attempt(dot).verdict == :correct(0)
  practice.write_up_to(4, fire, teachers_placing, sparse_pen)
}

test "wherever it's shown, a trace is accepted in its turn and is out of turn otherwise" (
  seed: Int,
) {
  var rng = random.new(seed)
  text = characters[rng.below(characters.size)]
  var practice = following(text, any_placing(edit rng))
  pen = 0.5 + 3.0 * rng.float()
  while practice.prompt() is some(asked) {
    for i in 0..strokes(text).size {
      expect practice.placed_stroke(i).all(point => 0.0 <= point.x <= 1.0 and 0.0 <= point.y <= 1.0)
      expect are_same(practice.placed_stroke(i), written_at(practice.placing(), strokes(text)[i]))
    }

    for i in [asked.stroke, rng.below(strokes(text).size)] {
      var trial = copy practice
      expect trial.attempt(traced(practice.placed_stroke(i), pen)).verdict
        == if i == asked.stroke { :correct(i) } else { :wrong_order(i) }
    }

    // A careless stroke pulls the placing about, but only if it's credited.
    before = practice.placing()
    careless = written_at(placing(0.9 + 0.2 * rng.float(), 3.0, 3.0), strokes(text)[asked.stroke])
    feedback = practice.attempt(by_hand(written_at(before, careless), rng.below(1000)))
    if feedback.action is not :accept { expect practice.placing() == before }
  }
}

// Where a simulated child writes. In a small character, a hand may stray less, or as far as ever.
type Writer = in_teachers_place | hand_to_scale | hand_at_full_size

fn careful_placing(character: Character, edit rng: random.Rng) -> Placing {
  loop {
    at = placing(0.7 + 0.4 * rng.float(), 20.0 * rng.float() - 10.0, 20.0 * rng.float() - 10.0)
    if character.bounds.confine(at) == at { return at }
  }
}

// Returns how many strokes are accepted before the first mistake. Each strays in its own way.
fn accepted_in_a_row(character: Character, text: Str, writer: Writer, edit rng: random.Rng) -> Int {
  at = if writer is :in_teachers_place {
    teachers_placing
  } else {
    careful_placing(character, edit rng)
  }

  var practice = Practice.new_following(character, :unaided, teachers_placing)
  for model in strokes(text) {
    seed = rng.below(1_000_000_000)
    drawn = match writer {
      :in_teachers_place | :hand_to_scale => written_at(at, by_hand(model, seed))
      :hand_at_full_size => by_hand(written_at(at, model), seed)
    }

    if practice.attempt(drawn).action is not :accept { break }
  }

  practice.credited().size
}

// Of `count` characters whose first stroke is accepted, returns how many have a mistake later.
fn spoiled_count(text: Str, writer: Writer, count: Int, edit rng: random.Rng) -> Int {
  character = Character.new(strokes(text), [])
  var begun = 0, spoiled = 0
  while begun < count {
    accepted = accepted_in_a_row(character, text, writer, edit rng)
    if accepted > 0 { begun += 1 }
    if 0 < accepted < strokes(text).size { spoiled += 1 }
  }

  spoiled
}

test "98 in 100 careful characters are finished without a mistake, wherever they're written" {
  set_time_limit(120s)
  writer = each(Writer.all)
  var rng = random.new(14), spoiled = 0
  for text in characters { spoiled += spoiled_count(text, writer, 100, edit rng) }
  expect spoiled <= 2 * characters.size
}

test "the placing doesn't chase a careful hand that's writing 真 in the teacher's place" {
  set_time_limit(120s)
  var rng = random.new(14)
  expect spoiled_count(truth, :in_teachers_place, 1000, edit rng) <= 10
}
