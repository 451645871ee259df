import ./handwriting {
  bend_and_hook, by_hand, corner, dot, hooked_vertical, horizontal, left_falling, shifted, stroke,
  vertical,
}
import ./helpers { quality_of }

const kinds = [horizontal, vertical, hooked_vertical, left_falling, dot, corner, bend_and_hook]

test "a careful child's stroke is good, and is backwards from its other end" (seed: Int) {
  for model in kinds {
    drawn = by_hand(model, seed)
    expect quality_of(drawn, model) == :good
    expect quality_of(drawn.reversed(), model) == :backwards
  }
}

test quality_of {
  // Small faults are forgiven: a flick as the pen lifts, a shift, a rounded corner, a long dot.
  stroke("50,10 50,90 48.5,88.5"), vertical           => :good
  stroke("15,60 85,60"), horizontal                   => :good
  stroke("40,40 54,40 60,46 60,60"), corner           => :good
  stroke("44,18 55,29"), dot                          => :good

  // The hook points the wrong way.
  stroke("50,10 50,90 59,83"), hooked_vertical        => :misshapen

  // It's out of place, too short, too long or too steep.
  stroke("15,66 85,66"), horizontal                   => :misshapen
  stroke("35,50 65,50"), horizontal                   => :misshapen
  stroke("38,12 62,36"), dot                          => :misshapen
  stroke("20,66 80,34"), horizontal                   => :misshapen

  // It's bowed or scribbled, or it cuts the corner or turns it the other way.
  stroke("15,58 30,43 50,36 70,43 85,58"), horizontal => :misshapen
  stroke("15,50 70,50 30,51 85,50"), horizontal       => :misshapen
  stroke("40,40 60,60"), corner                       => :misshapen
  stroke("40,40 40,60 60,60"), corner                 => :misshapen

  // A tap has no direction, so it isn't even a dot.
  stroke("50,24"), dot                                => :misshapen

  stroke("15,90 85,90"), horizontal                   => none
  vertical, horizontal                                => none
}

test "a stroke is good up to 13% from its model, and is an attempt at it up to 22%" {
  for model in kinds {
    for degrees in 0..360 by 45 {
      moved = [12.9, 13.1, 21.9, 22.1].map(distance => shifted(model, degrees, distance))
      expect moved.map(drawn => quality_of(drawn, model)) == [:good, :misshapen, :misshapen, none]
      expect moved.map(drawn => quality_of(drawn.reversed(), model))
        == [:backwards, :misshapen, :misshapen, none]
    }
  }
}

test "length, slant and bend are each forgiven up to a limit" {
  // Each row has a model, a drawing that's just good enough, and one that just isn't.
  (model, inside, outside) = each(
    (horizontal, "32.4,50 67.6,50", "32.6,50 67.4,50"),
    (horizontal, "-1.4,50 101.4,50", "-1.6,50 101.6,50"),
    (dot, "42.7,16.7 57.3,31.3", "42.6,16.6 57.4,31.4"),
    (horizontal, "15,61.5 85,38.5", "15,61.9 85,38.1"),
    (horizontal, "15,38.5 85,61.5", "15,38.1 85,61.9"),
    (dot, "48.5,18.5 51.5,29.5", "48.7,18.5 51.3,29.5"),
    (horizontal, "15,53 50,47.2 85,53", "15,53 50,47.1 85,53"),
    (
      horizontal,
      "15,50 22,47.1 36,52.9 50,47.1 64,52.9 78,47.1 85,50",
      "15,50 22,47 36,53 50,47 64,53 78,47 85,50",
    ),
    (stroke("20,30 80,30 80,80"), "20,30 50,37.5 80,30 80,80", "20,30 50,38 80,30 80,80"),
    (stroke("60,30 80,30 80,80"), "60,30 70,34.9 80,30 80,80", "60,30 70,35.3 80,30 80,80"),
    (stroke("20,30 80,30 80,80"), "20,30 70,30 80,40 80,80", "20,30 68,30 80,42 80,80"),
    (dot, "46,20 53.5,20.5 54,28", "46,20 53.8,20.2 54,28"),
  )
  expect quality_of(stroke(inside), model) == :good
  expect quality_of(stroke(outside), model) == :misshapen
}

// Each pair is two of the basic strokes, drawn in the same place.
const lookalikes = [
  ("20,50 80,50", "20,50 80,50 73,59"),                          // 横 and 横钩
  ("30,55 70,55", "32,68 68,42"),                                // 横 and 提
  ("50,20 50,80", "66,20 56,54 32,80"),                          // 竖 and 撇
  ("50,20 50,80", "50,20 50,80 62,72"),                          // 竖 and 竖提
  ("50,20 50,80", "38,20 50,20 50,80"),                          // 竖 and a narrow 横折
  ("30,20 70,20 70,80", "30,20 70,20 70,80 62,74"),              // 横折 and 横折钩
  ("30,20 70,20 70,70", "30,20 70,20 55,50 25,70"),              // 横折 and 横撇
  ("35,20 35,70 42,80 80,80", "35,20 35,70 42,80 80,80 81,70"),  // 竖弯 and 竖弯钩
  ("45,45 53,53", "30,30 48,56 76,74"),                          // 点 and 捺
  ("45,45 55,55", "55,45 45,55"),                                // 点 and a short 撇
]

test "strokes that children confuse don't pass for each other" (seed: Int) {
  for (first, second) in lookalikes {
    (a, b) = (stroke(first), stroke(second))
    expect quality_of(by_hand(a, seed), a) == :good
    expect quality_of(by_hand(b, seed), b) == :good
    expect quality_of(by_hand(a, seed), b) != :good
    expect quality_of(by_hand(b, seed), a) != :good
  }
}

test "a 撇 that leans toward upright still isn't a 竖" {
  (upright, falling) = lookalikes[2]
  expect quality_of(by_hand(stroke(falling), -8185160662), stroke(upright)) == :misshapen
}
