import random
import ./handwriting { stroke, traced }
import ./helpers { curve_of }

fn is_near(a: Vec2<F64>, b: Vec2<F64>) -> Bool { (a - b).length() < 1e-9 }

expect Curve.through([]) is none

test "samples are evenly spaced however the pen's speed changed" {
  curve = curve_of(stroke("0,50 2,50 2,50 10,50 62,50"))
  for i, sample in curve.samples { expect is_near(sample, vec2(0.02 * F64(i), 0.5)) }
}

test "a curve is the same however many points the pen reports along each line" (seed: Int) {
  var rng = random.new(seed)
  points = List.filled_by(6, _ => Point { x: 0.1 * rng.float(), y: 0.1 * rng.float() })
  sparse = curve_of(points)
  dense = curve_of(traced(points, 0.1 + 1.9 * rng.float()))
  for i, sample in dense.samples { expect is_near(sample, sparse.samples[i]) }
}

test "a pen that trembles in one place adds no length" {
  var points = List.filled_by(500, i => Point { x: 0.2, y: 0.5 + 0.005 * F64(i % 2) })
  points.push(Point { x: 0.8, y: 0.5 })
  expect (curve_of(points).length - 0.6).abs() < 1e-9
}

test "a movement of under 1.5% is trembling, and a longer one counts" {
  expect (curve_of(stroke("20,50 20,51.49 20,50 80,50")).length - 0.6).abs() < 1e-9
  expect curve_of(stroke("20,50 20,51.51 20,50 80,50")).length > 0.63
}

test "a curve ends where the pen was lifted, however small its last step" {
  curve = curve_of(stroke("20,50 60,50 61,50"))
  expect is_near(curve.samples[sample_count - 1], vec2(0.61, 0.5))
}

test "a curve that's shorter than a tip has one heading, from its start to its end" {
  curve = curve_of(stroke("50,50 52,50 52,52"))
  expect is_near(curve.start_heading, vec2(0.02, 0.02))
  expect is_near(curve.end_heading, vec2(0.02, 0.02))
}

test "a tap is a curve with no length" {
  curve = curve_of(stroke("30,40"))
  expect curve.length == 0.0
  expect curve.samples.all(sample => sample == vec2(0.3, 0.4))
}

test "a hook sets the heading at its end, whichever way it's drawn" {
  hooked = curve_of(stroke("50,10 50,90 40,90"))
  expect is_near(hooked.start_heading, vec2(0.0, 0.06))
  expect is_near(hooked.end_heading, vec2(-0.06, 0.0))

  backwards = curve_of(stroke("40,90 50,90 50,10"))
  reversed = hooked.reversed()
  expect is_near(reversed.start_heading, backwards.start_heading)
  expect is_near(reversed.end_heading, backwards.end_heading)
  for i, sample in reversed.samples { expect is_near(sample, backwards.samples[i]) }
}
