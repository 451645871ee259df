import math { pi }
import random
import vectors { vec2 }
import ./handwriting { placing, shifted, stroke, written_at }
import ./helpers { quality_of }
import ./shapes { Bent, Stray, Sweep, Tail, any_bent, any_sweeps, between, either_side }

// ---- Curve ----

test "no stroke is good that bows 8% more or less than its model, or zigzags 5%" (seed: Int) {
  var rng = random.new(seed)
  (model, copied) = any_sweeps(edit rng, 20.0)
  for (stray, amount) in [
    (Stray.arc, 8.0),
    (Stray.kink(between(edit rng, 0.25, 0.75)), 8.0),
    (Stray.zigzag(rng.between(2, 12)), 5.0),
  ] {
    drawn = shifted(copied.points(stray, either_side(edit rng) * amount), rng.below(360), 3.0)
    expect quality_of(drawn, model.points()) is none | some(:misshapen)
    expect quality_of(drawn.reversed(), model.points()) is none | some(:misshapen)
  }
}

test "a long stroke is good if it bows 4% more or less than its model, or wavers 2%" (seed: Int) {
  var rng = random.new(seed)
  (model, copied) = any_sweeps(edit rng, 60.0)
  for (stray, amount) in [
    (Stray.arc, 4.0),
    (Stray.kink(between(edit rng, 0.25, 0.75)), 4.0),
    (Stray.zigzag(rng.between(2, 8)), 2.0),
    (Stray.wave(between(edit rng, 2.0, 5.0), between(edit rng, 0.0, pi)), 2.0),
  ] {
    drawn = shifted(copied.points(stray, either_side(edit rng) * amount), rng.below(360), 3.0)
    expect quality_of(drawn, model.points()) == :good
    expect quality_of(drawn.reversed(), model.points()) == :backwards
  }
}

test "a small drawing can't hide the wrong curve, and may still bow 4% or waver 2%" {
  straight = Sweep { degrees: 90.0, length: 80.0, bow: 0.0, opening: none, closing: none }
  curved = Sweep { ..straight, bow: 8.0 }
  scale = each(0.65, 0.7, 0.8, 0.9, 1.0, 1.3)
  drawn = Sweep { ..straight, length: 80.0 * scale }
  expect quality_of(drawn.points(), curved.points()) == :misshapen
  expect quality_of(drawn.points(:arc, 8.0 * scale), curved.points()) == :good
  expect quality_of(drawn.points(:arc, 8.0), straight.points()) == :misshapen
  expect quality_of(drawn.points(:arc, 4.0), straight.points()) == :good
  expect quality_of(drawn.points(:zigzag(6), 2.0), straight.points()) == :good
}

test "at any size, a copy needs its model's bow, and is good if it has it" (seed: Int) {
  var rng = random.new(seed)

  // Half of a longer stroke would be over 13% out of place.
  length = between(edit rng, 35.0, 70.0)
  bow = either_side(edit rng) * between(edit rng, 8.0, 0.24 * length)
  hook = Tail { turn: either_side(edit rng) * 120.0, length: between(edit rng, 7.0, 11.0) }
  closing = if rng.chance(0.5) { hook } else { none }
  model = Sweep { degrees: between(edit rng, 0.0, 360.0), length, bow, opening: none, closing }
  for percent in 52..=130 by 3 {
    scale = F64(percent) / 100.0
    faithful = Sweep {
      ..model,
      length: length * scale,
      bow: bow * scale,
      closing: closing.map(tail => Tail { ..tail, length: tail.length * scale }),
    }

    flatter = Sweep { ..faithful, bow: (bow - 8.0 * bow / bow.abs()) * scale }
    straight = Sweep { ..faithful, bow: 0.0, closing }
    expect quality_of(faithful.points(), model.points()) == :good
    expect quality_of(flatter.points(), model.points()) != :good
    expect quality_of(straight.points(), model.points()) != :good
  }
}

test "a curved leg after a corner needs its bow at any size too" {
  model = stroke("35,20 60,20 66,35 68.5,50 66,65 60,80")
  at = placing(F64(each(55..=120)) / 100.0, 0.0, 0.0)
  expect quality_of(written_at(at, model), model) == :good
  expect quality_of(written_at(at, stroke("35,20 60,20 60,80")), model) == :misshapen
}

test "a bow that runs into the hook of a short stroke is still too deep" {
  hook = Tail { turn: 110.0, length: 7.4 }
  model = Sweep { degrees: 154.5, length: 25.75, bow: 2.75, opening: none, closing: hook }
  drawn = Sweep { ..model, length: 28.5, bow: 3.04, closing: Tail { ..hook, length: 6.1 } }
  expect quality_of(drawn.points(:kink(0.742), -8.0), model.points()) == :misshapen
}

test "the peak of a bow isn't taken for the corner of an opening hook" {
  hook = Tail { turn: 97.5, length: 8.6 }
  model = Sweep { degrees: 20.7, length: 23.5, bow: -1.65, opening: hook, closing: none }
  flick = Tail { turn: 98.4, length: 1.6 }
  drawn = Sweep { ..model, length: 21.0, opening: Tail { ..hook, length: 7.3 }, closing: flick }
  expect quality_of(drawn.points(:kink(0.276), 8.0), model.points()) == :misshapen
}

test "the steep side of a bow isn't left aside with the hook that it runs into" {
  (opening, closing) = (Tail { turn: -90.79, length: 6.07 }, Tail { turn: -114.76, length: 9.04 })
  model = Sweep { degrees: 245.63, length: 35.85, bow: 4.67, opening, closing }
  drawn = Sweep {
    degrees: 243.41,
    length: 31.39,
    bow: 4.09,
    opening: Tail { ..opening, length: 6.48 },
    closing: Tail { ..closing, length: 10.11 },
  }

  expect quality_of(drawn.points(:kink(0.285), each(8.0, -8.0)), model.points()) == :misshapen
}

test "one zigzag each way is too much, though a slant would take up some of it" {
  hook = Tail { turn: -99.9, length: 8.7 }
  model = Sweep { degrees: 264.9, length: 44.4, bow: 4.3, opening: hook, closing: none }
  drawn = Sweep { ..model, length: 44.8, closing: Tail { turn: 92.6, length: 1.6 } }
  expect quality_of(drawn.points(:zigzag(2), -5.0), model.points()) == :misshapen
}

test "one slow waver passes on a drawing that's a little small" {
  model = Sweep { degrees: 212.9, length: 62.5, bow: -5.84, opening: none, closing: none }
  drawn = Sweep { ..model, length: 54.0, bow: -5.05, closing: Tail { turn: 95.5, length: 1.6 } }
  expect quality_of(drawn.points(:wave(2.2, 0.53), each(2.0, -2.0)), model.points()) == :good
}

test "a ring may stop short of its start, or pass it on either side" {
  ring = "50,20 29,29 20,50 29,71 50,80 71,71 80,50 71,29"
  ends = ["53,21", "50,20 47,22", "51,23 45,25", "50,17 44,18"]
  expect quality_of(stroke("{ring} {each(ends)}"), stroke("{ring} {each(ends)}")) == :good
}

// ---- Corners ----

test "no stroke is good that passes 12% inside a corner, or has a leg that zigzags 5%" (seed: Int) {
  var rng = random.new(seed)
  large = any_bent(edit rng, 38.0)
  small = any_bent(edit rng, 22.0)
  stray = Stray.zigzag(rng.between(2, 10))
  for (model, copied) in [
    (large, Bent { ..large, rounding: 12.0 }),
    (small, Bent { ..small, rounding: 12.0, is_cut_straight: true }),
    (small, Bent { ..small, stray, amount: either_side(edit rng) * 5.0 }),
  ] {
    drawn = shifted(copied.points(), rng.below(360), 3.0)
    expect quality_of(drawn, model.points()) is none | some(:misshapen)
    expect quality_of(drawn.reversed(), model.points()) is none | some(:misshapen)
  }
}

test "a large stroke is good if it's rounded 4%, wavers 2% or has legs that are 15% off" (
  seed: Int,
) {
  var rng = random.new(seed)
  model = any_bent(edit rng, 38.0)
  amount = either_side(edit rng) * 2.0
  for copied in [
    Bent { ..model, rounding: 4.0 },
    Bent { ..model, stray: :zigzag(rng.between(2, 6)), amount },
    Bent { ..model, stray: :wave(between(edit rng, 2.0, 5.0), 0.0), amount },
    Bent { ..model, legs: model.legs.map(leg => leg * (1.0 + either_side(edit rng) * 0.15)) },
  ] {
    drawn = shifted(copied.points(), rng.below(360), 3.0)
    expect quality_of(drawn, model.points()) == :good
    expect quality_of(drawn.reversed(), model.points()) == :backwards
  }
}

test "a zigzag on a short leg can't hide in the legs beside it" {
  legs = each(
    [vec2(27.3, 8.8), vec2(9.5, -19.9), vec2(39.2, 13.1)],
    [vec2(-17.2, -35.3), vec2(-21.4, 6.4), vec2(19.8, 44.0)],
  )
  model = Bent { legs, hook: none, leg: 1 }
  drawn = Bent { ..model, stray: :zigzag(2), amount: each(5.0, -5.0) }
  expect quality_of(drawn.points(), model.points()) == :misshapen
}

test "legs that are 15% too long and too short pass between two corners" {
  expect quality_of(
    stroke("25,22 25,86.7 57.4,86.7 57.4,41.6"),
    stroke("22,25 22,81.3 60,81.3 60,28.3"),
  ) == :good
}
