import random
import ./handwriting { broken_off, by_hand, characters, shifted, strokes }
import ./helpers { curve_of }

// Samples every beginning, however far off it is.
fn slow_distance(drawn: Curve, model: Curve) -> F64? {
  beginning_lengths(model, drawn.length)
    .map(length => model.part(0.0, length))
    .filter(beginning => is_good(drawn, beginning))
    .map(beginning => distance_between(drawn, beginning))
    .min()
}

test "no beginning that a drawing is good for is ruled out beforehand" (seed: Int) {
  var rng = random.new(seed)
  for points in strokes(characters[rng.below(characters.size)]) {
    beginnings = broken_off(points)
    copied = by_hand(beginnings[rng.below(beginnings.size)], seed)
    drawn = curve_of(shifted(copied, rng.below(360), 15.0 * rng.float()))
    model = curve_of(points)
    expect beginning_distance(drawn, model) == slow_distance(drawn, model)
  }
}
