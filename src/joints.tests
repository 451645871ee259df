import ./handwriting { stroke }
import ./helpers { curve_of }

// Says whether the model's corners are found at these distances along the drawing, in hundredths.
fn are_found_at(distances: [F64], drawn: Str, model: Str) -> Bool {
  joints = joints_of(curve_of(stroke(drawn)), curve_of(stroke(model)))
  joints.size == distances.size
    and every i in 0..joints.size { (100.0 * joints[i].drawn - distances[i]).abs() < 1.0 }
}

test "a corner is found however long its legs are drawn" {
  expect are_found_at([30.0], "20,20 50,20 50,90", "20,20 70,20 70,70")
  expect are_found_at([], "20,20 50,20 50,90", "20,20 50,90")
}

test "two corners are found where the drawing's are too close to tell apart" {
  expect are_found_at([38.0, 42.0], "70,50 70,88 74,88 74,80", "70,50 70,88 78,88 78,80")
}

test "a leg that's left out has no length" {
  expect are_found_at([38.0, 46.0], "70,50 70,88 78,88", "70,50 70,88 78,88 78,80")
  expect are_found_at([38.0, 38.0], "70,50 70,88 70,80", "70,50 70,88 78,88 78,80")
}
