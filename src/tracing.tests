import ./handwriting { stroke }
import ./helpers { curve_of }

fn traces(drawn: Str, model: Str) -> Bool {
  is_trace_of(curve_of(stroke(drawn)), curve_of(stroke(model)))
}

test traces {
  "20,51.4 80,51.4", "20,50 80,50"         => true
  "20,51.6 80,51.6", "20,50 80,50"         => false
  "20,50 80,50 78,50 80,50", "20,50 80,50" => true

  // Each of these stays on the line, but not from its start to its end.
  "80,50 20,50", "20,50 80,50"             => false
  "20,50 77,50", "20,50 80,50"             => false
  "20,50 80,50 76,50 80,50", "20,50 80,50" => false
  "20,50 80,50", "20,50 80,50 76,50 80,50" => false
}
