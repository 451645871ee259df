import /src/handwriting { by_hand, characters, fire, moon, stroke, strokes, ten, truth, win }

// Returns the verdict on a drawing, once a character's first `count` strokes are written.
fn verdict_of(drawn: Str, text: Str, count: Int = 0) -> Verdict {
  answer(after_tracing(text, count), drawn).verdict
}

test "order, direction and shape are told apart" {
  var practice = practice_of(ten)
  expect practice.attempt(stroke("50,12 51,90")).verdict == :wrong_order(1)
  expect practice.attempt(stroke("86,50 14,48")).verdict == :wrong_direction(0)
  expect practice.attempt(stroke("51,90 50,12")).verdict == :wrong_direction(1)
  expect practice.attempt(stroke("14,60 50,30 86,60")).verdict == :wrong_shape(0)
  expect practice.attempt(stroke("5,5 15,15")).verdict == :unrecognized
  expect practice.credited().is_empty()
  expect practice.attempt(stroke("14,50 86,47")).verdict == :correct(0)
}

test "竖 and 竖撇 don't pass for each other, and nor do 竖钩 and 弯钩" {
  (model, drawn) = each(
    (moon, "33,13 33,91"),
    ("33,13 33,91", "33,13 33,55 28,75 15,91"),
    ("50,10 50,90 40,83", "44,10 53,30 56,55 54,78 50,90 40,83"),
    ("44,10 53,30 56,55 54,78 50,90 40,83", "50,10 50,90 40,83"),
  )
  expect answer(practice_of(model), drawn) == first_hint(:wrong_shape(0), 0)
}

test "a small, straight stroke doesn't pass for a curved one, but a small, faithful copy does" {
  curved_hook = "44,10 53,30 56,55 54,78 50,90 40,83"
  expect verdict_of("52,30 52,76 45,71", curved_hook) == :wrong_shape(0)
  expect verdict_of("53,25 53,75", "50,10 55,30 58,50 55,70 50,90") == :wrong_shape(0)
  expect verdict_of("47,29 52,41 54,56 52,70 50,77 44,73", curved_hook) == :correct(0)
}

test "a zigzag isn't a 横, but a slight bow or a waver is" {
  practice = practice_of(ten)
  expect answer(practice, "12,48 31,45 50,44 69,45 88,48").verdict == :correct(0)
  expect answer(practice, "12,48 18,46 31,50 44,46 56,50 69,46 82,50 88,48").verdict == :correct(0)
  expect answer(practice, "12,48 18,42 31,54 44,42 56,54 69,42 82,54 88,48").verdict
    == :wrong_shape(0)
}

test "a narrow 竖弯钩 can be traced at any pen speed, but needs its hook" {
  narrow = "82,50 82,86 84,88 90,88 91,81"
  expect verdict_of(narrow, narrow) == :correct(0)
  expect verdict_of("82,50 82,86 84,88 90,88", narrow) == :wrong_shape(0)
}

test "a model whose tip doubles back twice can be traced at any pen speed" {
  model = each("15,50 85,48 82,48 83,48", "17,50 15,48 15,50 85,48")
  expect verdict_of(model, model) == :correct(0)
}

test "an arc or a zigzag isn't a 横折, but a rounded corner, a waver or uneven legs are" {
  box = "24,28 78,25 73,70"
  for wrong in ["24,28 48,28 64,35 72,50 73,70", "24,28 31,21 42,33 53,20 64,32 78,25 73,70"] {
    expect verdict_of(wrong, box) == :wrong_shape(0)
  }

  for fair in [
    "24,28 68,25.6 72,26.2 75.2,27.8 76.5,31 77,34 73,70",
    "24,28 33,25.5 42,29 51,24.5 60,28 69,23.5 78,25 73,70",
    "24,28 70,25 66,76",
  ] {
    expect verdict_of(fair, box) == :correct(0)
  }
}

test "a 横折 that's broken off at its corner is the wrong shape, whoever's turn it is" {
  expect answer(after_tracing(truth, 3), "33,31 68,31") == first_hint(:wrong_shape(3), 3)
  expect answer(after_tracing(truth, 4), "33,31 68,31") == first_hint(:wrong_shape(3), 4)

  // This one is under a third of its stroke.
  expect answer(after_tracing(moon, 1), "34,14 70,12") == first_hint(:wrong_shape(1), 1)
}

test "a stroke that's nearer to a whole 横 than to the top of a 横折 is still that 横" {
  expect answer(after_tracing(truth, 3), "34,40 62,40").verdict == :wrong_order(4)
}

test "an end that turns too little to be a hook is part of the curve" {
  expect verdict_of("50,10 50,90 43.15,94.13", "50,10 50,90") == :wrong_shape(0)
  expect verdict_of("50,10 50,90 46,92.4", "50,10 50,90") == :correct(0)
}

test "乙 needs its hook, even if its last leg rises" {
  model = "22,22 68,19 30,58 22,74 30,85 60,87 84,84 88,68"
  expect verdict_of("22,22 68,19 30,58 22,74 30,85 60,87 84,80", model) == :wrong_shape(0)
}

test "a dot of 小 may be steep or have a flick, but not a hook" {
  small = "50,10 50,88 39,80; 30,40 14,68; 70,40 87,66"
  expect verdict_of("70,40 77,72 82,71", small, 2) == :wrong_shape(2)
  expect verdict_of("70,40 77,72", small, 2) == :correct(2)
  expect verdict_of("70,40 87,66 88,64", small, 2) == :correct(2)
}

test "half of a 横 is the wrong shape, but most of it passes, and a stub is unrecognized" {
  practice = practice_of(ten)
  expect answer(practice, "12,48 45,48") == first_hint(:wrong_shape(0), 0)
  expect answer(practice, "12,48 80,48").verdict == :correct(0)
  expect answer(practice, "12,48 20,48").verdict == :unrecognized
}

test "half of a 撇 in 赢 isn't taken for the 竖 beside it, though most of it passes" {
  half = "49,63 47,82"
  expect answer(after_tracing(win, 10), half) == first_hint(:wrong_shape(12), 10)
  expect verdict_of("42,58 42,79", win, 10) == :correct(10)
  expect verdict_of(half, win, 12) == :wrong_shape(12)
  expect verdict_of("49,63 47,82 39,91", win, 12) == :correct(12)
}

test "a good stroke is an order mistake at every turn but its own" (seed: Int) {
  for text in characters {
    models = strokes(text)
    var practice = practice_of(text)
    for due in 0..models.size {
      for other in 0..models.size {
        if other == due { continue }
        var trial = copy practice
        expect trial.attempt(by_hand(models[other], seed)).verdict == :wrong_order(other)
        expect trial.credited() == practice.credited()
      }

      expect practice.attempt(by_hand(models[due], seed)).verdict == :correct(due)
    }
  }
}

test "the three like strokes inside 真 have to go from top to bottom, once each" (seed: Int) {
  models = strokes(truth)
  var practice = practice_of(truth)
  for model in models[..4] { _ = practice.attempt(by_hand(model, seed)) }

  verdicts = [6, 5, 4, 4, 6, 5, 7, 6].map(i => practice.attempt(by_hand(models[i], seed)).verdict)
  expect verdicts[..3] == [:wrong_order(6), :wrong_order(5), :correct(4)]
  expect verdicts[3..6] == [:wrong_order(4), :wrong_order(6), :correct(5)]
  expect verdicts[6..] == [:wrong_order(7), :correct(6)]
  expect practice.credited() == [0, 1, 2, 3, 4, 5, 6]
}

test "of all the ways to draw four strokes, just the listed orders pass" {
  order = [each(0..4), each(0..4), each(0..4), each(0..4)]
  var practice = fire_practice()
  for i in order { _ = practice.trace_shown(i) }
  expect (practice.credited().size == 4) == (order == [0, 1, 2, 3] or order == [0, 2, 1, 3])
}

test "a stroke that goes absurdly far outside the cell is unrecognized" {
  far = each(1e6, 1e200, F64.max_value())
  var practice = fire_practice()
  expect practice.attempt([Point { x: -far, y: far }, Point { x: far, y: -far }]).verdict
    == :unrecognized
  expect practice.attempt(strokes(fire)[0] + [Point { x: far, y: 0.5 }]).verdict == :unrecognized
}

test "a stroke that comes back from absurdly far away is unrecognized too" {
  var practice = fire_practice()
  points = stroke("22,35") + [Point { x: 1e200, y: 0.35 }] + stroke("22,35 40,52")
  expect practice.attempt(points).verdict == :unrecognized
}
