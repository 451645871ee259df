import ./curve { Point }
import ./handwriting { by_hand, stroke }

const horizontal = "15,50 85,50"
const vertical = "50,10 50,90"
const hooked_vertical = "50,10 50,90 41,83"
const left_falling = "60,15 55,45 42,70 20,88"
const dot = "46,20 54,28"
const corner = "40,40 60,40 60,60"
const bend_and_hook = "35,15 35,75 42,85 85,85 87,72"
const kinds = [horizontal, vertical, hooked_vertical, left_falling, dot, corner, bend_and_hook]

fn quality_of(drawn: [Point], model: Str) -> Quality? {
  drawn_curve = Curve.through(drawn) else panic("no points")
  model_curve = Curve.through(stroke(model)) else panic("no points")
  Fit.of(drawn_curve, model_curve)?.quality
}

fn judged(drawn: Str, model: Str) -> Quality? { quality_of(stroke(drawn), model) }

test "a careful child's stroke is good, and is backwards from its other end" (seed: Int) {
  for model in kinds {
    drawn = by_hand(stroke(model), seed)
    expect quality_of(drawn, model) == :good
    expect quality_of(drawn.reversed(), model) == :backwards
  }
}

test "a hook can't be left off or added" (seed: Int) {
  expect quality_of(by_hand(stroke(vertical), seed), hooked_vertical) == :misshapen
  expect quality_of(by_hand(stroke(hooked_vertical), seed), vertical) == :misshapen
}

test judged {
  // Small faults are forgiven: a flick as the pen lifts, a shift, a rounded corner, a long dot.
  "50,10 50,90 48.5,88.5", vertical           => :good
  "15,60 85,60", horizontal                   => :good
  "40,40 54,40 60,46 60,60", corner           => :good
  "44,18 55,29", dot                          => :good

  // The hook points the wrong way.
  "50,10 50,90 59,83", hooked_vertical        => :misshapen

  // It's out of place, too short, too long or too steep.
  "15,66 85,66", horizontal                   => :misshapen
  "35,50 65,50", horizontal                   => :misshapen
  "38,12 62,36", dot                          => :misshapen
  "20,66 80,34", horizontal                   => :misshapen

  // It's bowed or scribbled, or it cuts the corner or turns it the other way.
  "15,58 30,43 50,36 70,43 85,58", horizontal => :misshapen
  "15,50 70,50 30,51 85,50", horizontal       => :misshapen
  "40,40 60,60", corner                       => :misshapen
  "40,40 40,60 60,60", corner                 => :misshapen

  // A tap has no direction, so it isn't even a dot.
  "50,24", dot                                => :misshapen

  "15,90 85,90", horizontal                   => none
  vertical, horizontal                        => none
}

// Each pair is two of the basic strokes, drawn in the same place.
const lookalikes = [
  ("20,50 80,50", "20,50 80,50 73,59"),                          // 横 and 横钩
  ("30,55 70,55", "32,68 68,42"),                                // 横 and 提
  ("50,20 50,80", "66,20 56,54 32,80"),                          // 竖 and 撇
  ("50,20 50,80", "50,20 50,80 62,72"),                          // 竖 and 竖提
  ("50,20 50,80", "38,20 50,20 50,80"),                          // 竖 and a narrow 横折
  ("30,20 70,20 70,80", "30,20 70,20 70,80 62,74"),              // 横折 and 横折钩
  ("30,20 70,20 70,70", "30,20 70,20 55,50 25,70"),              // 横折 and 横撇
  ("35,20 35,70 42,80 80,80", "35,20 35,70 42,80 80,80 81,70"),  // 竖弯 and 竖弯钩
  ("45,45 53,53", "30,30 48,56 76,74"),                          // 点 and 捺
  ("45,45 55,55", "55,45 45,55"),                                // 点 and a short 撇
]

test "strokes that children confuse don't pass for each other" (seed: Int) {
  for (a, b) in lookalikes {
    expect quality_of(by_hand(stroke(a), seed), a) == :good
    expect quality_of(by_hand(stroke(b), seed), b) == :good
    expect quality_of(by_hand(stroke(a), seed), b) != :good
    expect quality_of(by_hand(stroke(b), seed), a) != :good
  }
}

test "a 撇 that leans toward upright still isn't a 竖" {
  (upright, falling) = lookalikes[2]
  expect quality_of(by_hand(stroke(falling), -8185160662), upright) == :misshapen
}
