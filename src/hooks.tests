import random
import ./curve { Point }
import ./handwriting { by_hand, hooked_vertical, shifted, stroke, toward, traced, vertical }
import ./helpers { quality_of }
import ./shapes { Sweep, Tail, between }

test "a hook can't be left off or added" (seed: Int) {
  expect quality_of(by_hand(vertical, seed), hooked_vertical) == :misshapen
  expect quality_of(by_hand(hooked_vertical, seed), vertical) == :misshapen
}

// Returns a downstroke whose end turns aside. A hook to the left has a positive turn.
fn with_tail(turn: Int, length: F64) -> List<Point> {
  vertical + [toward(Point { x: 0.5, y: 0.9 }, 90 + turn, length)]
}

// Each row has a turn, a length that's still a flick at that turn, and one that's a hook.
const flick_limits = [(90, 3.7, 3.9), (120, 2.9, 3.1), (150, 2.7, 2.9), (180, 2.9, 3.1)]

test "a flick becomes a hook at about 3%, as the pen lands or as it lifts" {
  (turn, flick, hook) = each(flick_limits)
  side = each(1, -1)
  expect quality_of(with_tail(side * turn, flick), vertical) == :good
  expect quality_of(with_tail(side * turn, hook), vertical) == :misshapen

  upward = stroke("50,90 50,10")
  expect quality_of(with_tail(side * turn, flick).reversed(), upward) == :good
  expect quality_of(with_tail(side * turn, hook).reversed(), upward) == :misshapen
}

test "a flick of 2.7% is forgiven in any direction, but doesn't do for a hook" {
  for turn in 0..360 by 5 {
    expect quality_of(with_tail(turn, 2.7), vertical) == :good
    expect quality_of(with_tail(turn, 2.7), hooked_vertical) == :misshapen
  }
}

test "flicks of 2% are forgiven when both the teacher and the child make one" {
  for model_turn in 0..360 by 10 {
    model = traced(with_tail(model_turn, 2.0), 0.2)
    for drawn_turn in 0..360 by 10 {
      expect quality_of(traced(with_tail(drawn_turn, 2.0), 0.2), model) == :good
    }
  }
}

test "a model whose tip folds straight back on itself can be copied" {
  model = stroke("50,10 50,50 50,47")
  expect quality_of(shifted(model, each(0..90), 2.0), model) == :good
}

// Returns slanted strokes with every kind of flick and small hook, at one end or the other.
fn tailed_strokes() -> List<List<Point>> {
  var all = List<List<Point>>()
  start = Point { x: 0.5, y: 0.5 }
  for degrees in [10, 135, 260] {
    bend = toward(start, degrees, 30.0)
    for turn in 0..360 by 10 {
      for quarters in 1..=24 {
        points: List<Point> = [start, bend, toward(bend, degrees + turn, F64(quarters) / 4.0)]
        all.push(points.reversed())
        all.push(points)
      }
    }
  }

  all
}

test "a copy that's a little out of place is good, however its model ends" {
  degrees = each(0, 70, 200)
  for model in tailed_strokes() {
    expect quality_of(shifted(model, degrees, 1.0), model) == :good
  }
}

test "a small, sharp hook isn't lost among a real pen's points" {
  hooked = with_tail(160, 4.0)
  drawn = traced(hooked, each(0.2, 0.4, 0.6, 0.8, 1.0))
  expect quality_of(drawn, hooked) == :good
  expect quality_of(drawn, vertical) == :misshapen
}

test "an exact trace is good however fast the child's pen or the teacher's moved" {
  gap = each(0.2, 0.7, 1.4, 2.3)
  for model in tailed_strokes() {
    drawn = traced(model, gap)
    expect quality_of(drawn, model) == :good
    expect quality_of(drawn, traced(model, 0.5)) == :good
    expect quality_of(drawn.reversed(), model) == :backwards
  }
}

test "a flick becomes a hook at the same length however fast the pen moved" {
  (turn, flick, hook) = each(flick_limits)
  upward = stroke("50,90 50,10")
  for tenths in 1..=30 {
    drawn = [flick, hook].map(length => traced(with_tail(turn, length), F64(tenths) / 10.0))
    expect drawn.map(points => quality_of(points, vertical)) == [:good, :misshapen]
    expect drawn.map(points => quality_of(points.reversed(), upward)) == [:good, :misshapen]
  }
}

test "an end that turns by over 60 degrees is a hook" {
  side = each(1, -1)
  expect quality_of(with_tail(side * 59, 7.0), vertical) == :good
  expect quality_of(with_tail(side * 61, 7.0), vertical) == :misshapen
}

test "a hook can't be turned the wrong way, however sharp it is" {
  for length in [5.0, 8.0, 12.0] {
    for turn in 70..=160 by 10 {
      for wrong_turn in 70..=160 by 10 {
        for side in [1, -1] {
          model = with_tail(side * turn, length)
          drawn = with_tail(-side * wrong_turn, length)
          expect quality_of(drawn, model) == :misshapen
          expect quality_of(drawn.reversed(), model) == :misshapen
        }
      }
    }
  }
}

test "a hook can't be left off or added, however the stroke's end leans" (seed: Int) {
  var rng = random.new(seed)
  length = between(edit rng, 16.0, 70.0)
  degrees = rng.below(360)
  start = toward(Point { x: 0.5, y: 0.5 }, degrees, -length / 2.0)
  turn = rng.between(65, 150) * if rng.chance(0.5) { 1 } else { -1 }
  hook = between(edit rng, 6.0, min(17.0, 0.45 * length))
  plain: List<Point> = [start, toward(start, degrees, length)]
  hooked = plain + [toward(plain[1], degrees + turn, hook)]

  // The stroke leans from its start, or from partway along.
  for lean in -25..=25 by 5 {
    straight = if rng.chance(0.5) { 0.0 } else { length / 2.0 }
    bend = toward(start, degrees, straight)
    end = toward(bend, degrees + lean, length - straight)
    with_tip =
      [0.0, 2.5, hook].map(tip => [start, bend, end, toward(end, degrees + lean + turn, tip)])
    for (drawn, model) in [(with_tip[0], hooked), (with_tip[1], hooked), (with_tip[2], plain)] {
      expect quality_of(drawn, model) != :good
      expect quality_of(drawn.reversed(), model.reversed()) != :good
    }
  }

  expect quality_of(by_hand(hooked, seed), hooked) == :good
  expect quality_of(by_hand(hooked, seed).reversed(), hooked.reversed()) == :good
}

test "the foot of a narrow 竖弯 doesn't do for a hook, however it rises" {
  model = stroke("82,50 82,88 90,88 90,81")
  for rise in 0..=60 by 5 {
    drawn = stroke("82,50 82,88") + [toward(Point { x: 0.82, y: 0.88 }, -rise, 8.0)]
    expect quality_of(drawn, model) == :misshapen
    expect quality_of(model, drawn) == :misshapen
  }
}

test "a long hook on a short stem has a side too" {
  expect quality_of(stroke("50,40 50,55 47,48"), stroke("50,40 50,55 48,47")) == :good
  expect quality_of(stroke("50,40 50,55 52,47"), stroke("50,40 50,55 48,47")) == :misshapen
}

test "a hook may wind much tighter than its model, as long as it keeps to its side" {
  small_corner_and_hook = stroke("40,40 58,40 56,58 49,51")
  expect quality_of(stroke("37,40 58,42 52,58 54,49"), small_corner_and_hook) == :good
  expect quality_of(stroke("37,40 58,42 52,58 57,49"), small_corner_and_hook) == :misshapen
}

test "a sharp hook where the pen lands has a side too" {
  expect quality_of(stroke("46,17.5 50,10 50,90"), stroke("46,17 50,10 50,90")) == :good
  expect quality_of(stroke("54,17.5 50,10 50,90"), stroke("46,17 50,10 50,90")) == :misshapen
}

test "both ends of a stroke are judged alike" {
  length = each(4.0, 8.0, 12.0)
  for model_turn in 0..360 by 7 {
    for drawn_turn in 0..360 by 7 {
      model = with_tail(model_turn, length)
      drawn = with_tail(drawn_turn, length)
      expect quality_of(drawn.reversed(), model.reversed()) == quality_of(drawn, model)
    }
  }
}

test "a sharp hook in a child's hand is good on its own side only" (seed: Int) {
  for turn in [135, 150, 160] {
    model = with_tail(turn, 9.0)
    expect quality_of(by_hand(model, seed), model) == :good
    expect quality_of(by_hand(model, seed).reversed(), model) == :backwards
    expect quality_of(by_hand(with_tail(-turn, 9.0), seed), model) == :misshapen
  }
}

test "a hook that ends within 1% of its stem isn't on either side" {
  // A hook of 8% ends 0.97% from the stem if it turns 173 degrees, and 1.11% if it turns 172.
  sharp = with_tail(150, 8.0)
  expect quality_of(with_tail(-173, 8.0), sharp) == :good
  expect quality_of(with_tail(-172, 8.0), sharp) == :misshapen
  expect quality_of(sharp, with_tail(-173, 8.0)) == :good
  expect quality_of(sharp, with_tail(-172, 8.0)) == :misshapen
}

test "strokes that wind back toward themselves are good in a child's hand" (seed: Int) {
  for text in [
    "20,30 80,30 68,38",                                      // 横钩
    "40,10 46,50 62,78 84,92 87,76",                          // 斜钩
    "40,40 58,40 56,58 49,51",                                // a small 横折钩
    "25,20 70,20 25,72 30,84 82,84 84,70",                    // 乙
    "20,15 44,15 32,36 44,52 40,66 29,59",                    // the ear of 阝
    "50,20 29,29 20,50 29,71 50,80 71,71 80,50 71,29 50,20",  // 〇
  ] {
    model = stroke(text)
    expect quality_of(by_hand(model, seed), model) == :good
    expect quality_of(by_hand(model, seed).reversed(), model) == :backwards
  }
}

test "a hook is good in a child's hand, however short the leg before it is" (seed: Int) {
  var rng = random.new(seed)
  for foot in 5..=14 {
    bend = if rng.chance(0.5) { "70,88" } else { "70,86 72,88" }
    tip = "{70 + foot + rng.between(-1, 1)},{88 - rng.between(6, 10)}"
    model = stroke("70,{rng.between(20, 55)} {bend} {70 + foot},88 {tip}")
    expect quality_of(by_hand(model, seed), model) == :good
    expect quality_of(by_hand(model, seed).reversed(), model) == :backwards
  }
}

test "the last tooth of a waver isn't a hook, even with a flick on it" {
  model = Sweep { degrees: 14.55, length: 60.94, bow: -3.23, opening: none, closing: none }
  drawn = Sweep { ..model, length: 54.9, bow: -2.91, closing: Tail { turn: 100.0, length: 1.6 } }
  expect quality_of(drawn.points(:zigzag(8), each(2.0, -2.0)), model.points()) == :good
}
