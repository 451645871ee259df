// Has the helpers that the tests in src/practice share, and the tests of refusals.

import random
import ./src/handwriting { fire, placing, sparse_pen, stroke, strokes, ten, traced }

fn practice_of(text: Str, help: Help = :unaided, other_orders: [List<Int>] = []) -> Practice {
  Practice.new(Character.new(strokes(text), other_orders), help)
}

fn following(text: Str, opening: Placing = teachers_placing) -> Practice {
  Practice.new_following(Character.new(strokes(text), []), :unaided, opening)
}

// 火 is taught with both dots first, and this teacher also allows it from left to right.
fn fire_practice() -> Practice { practice_of(fire, :unaided, [[0, 2, 1, 3]]) }

// Starts a character unaided, and traces its first strokes exactly.
fn after_tracing(text: Str, count: Int) -> Practice {
  var practice = practice_of(text)
  for model in strokes(text)[..count] { _ = practice.attempt(model) }
  practice
}

fn Practice.trace_shown(edit self, i: Int) -> Feedback { @attempt(@placed_stroke(i)) }

fn Practice.trace_backwards(edit self, i: Int) -> Feedback {
  @attempt(@placed_stroke(i).reversed())
}

// Makes a mark that's near no stroke.
fn Practice.stray(edit self, pen: F64 = sparse_pen) -> Feedback {
  @attempt(traced(stroke("150,150 190,170"), pen))
}

// Returns a placing that may be out of range, or outside the cell.
fn any_placing(edit rng: random.Rng) -> Placing {
  placing(0.5 + 0.8 * rng.float(), 60.0 * rng.float() - 30.0, 60.0 * rng.float() - 30.0)
}

// Tries a drawing on a copy of the practice, from a pen that reports just these points and from
// ones that report many more. They have to get the same answer.
fn answer(practice: Practice, drawn: Str) -> Feedback {
  var sparse = copy practice
  feedback = sparse.attempt(stroke(drawn))
  expect (sparse.credited() != practice.credited()) == (feedback.verdict is :correct(_))
  for gap in [0.1, 0.4, 0.5, 1.0, 2.0, 2.3] {
    var dense = copy practice
    expect dense.attempt(traced(stroke(drawn), gap)) == feedback
  }

  feedback
}

fn first_hint(verdict: Verdict, stroke: Int) -> Feedback {
  Feedback { verdict, action: :hint, next: Prompt { stroke, help: :start_point } }
}

test "bad input is refused, and so is a stroke after the last" {
  var practice = fire_practice()
  expect practice.attempt([]) fails :no_points
  expect practice.attempt([Point { x: 0.5, y: F64.infinity() }]) fails :not_finite
  expect practice.attempt([Point { x: 0.0 / 0.0, y: 0.5 }]) fails :not_finite
  for points in strokes(fire) { _ = practice.attempt(points) }
  expect practice.prompt() is none
  expect practice.trace_shown(0) fails :finished
}

test "a refusal neither uses up a try at a demonstration nor gives one back" {
  var practice = practice_of(ten, :demonstration)
  for _ in 0..2 { _ = practice.stray() }
  expect practice.attempt([]) fails :no_points
  expect practice.attempt([Point { x: F64.nan(), y: 0.5 }]) fails :not_finite
  expect practice.take_back() fails :cell_empty
  expect practice.stray().action == :move_on(0)
}
