import random
import ./handwriting {
  are_same, characters, is_within, placing, stroke, strokes, ten, truth, written_at,
}

fn confined(text: Str, wanted: Placing) -> Placing {
  Bounds.around(strokes(text)).confine(wanted) else panic("not finite")
}

test "a placing scales about the cell's center and then moves, and can be undone" {
  at = placing(0.7, -8.0, 3.0)
  model = stroke("50,50 10,90")
  placed = model.map(point => at.apply(point))
  expect are_same(placed, stroke("42,53 14,81"))
  expect are_same(placed.map(point => at.undo(point)), model)
}

test "the teacher's placing moves nothing, even by rounding" {
  for point in strokes(truth).flat_map(points => points) + stroke("0.001,1e-20 -1e300,1e300") {
    expect teachers_placing.apply(point) == point and teachers_placing.undo(point) == point
  }
}

test "the size is brought into range and into the cell, and then the shift" {
  expect is_within(1e-12, confined(ten, placing(0.5, 40.0, 0.0)), placing(0.6, 27.2, 0.0))
  expect is_within(1e-12, confined(ten, placing(1.5, 0.0, 0.0)), placing(1.2, 0.0, -0.4))
  expect is_within(1e-4, confined(truth, placing(1.2, 0.0, 0.0)), placing(1.0989, 0.0, 0.55))
  expect is_within(1e-12, confined(ten, placing(-1e308, -1e308, 1e308)), placing(0.6, -27.2, 24.8))
}

test "a character with no width, or with no room to spare, can be placed" {
  wanted = placing(2.0, 90.0, -90.0)
  expect is_within(1e-12, confined("50,40 50,60", wanted), placing(1.2, 50.0, -38.0))
  expect is_within(1e-12, confined("0,40 100,60", wanted), placing(1.0, 0.0, -40.0))
  expect confined("0,0 100,100", wanted) == teachers_placing
}

test "a placing that isn't finite has no nearest one" {
  bad = each(F64.nan(), F64.infinity(), -F64.infinity())
  for wanted in [placing(bad, 0.0, 0.0), placing(1.0, bad, 0.0), placing(1.0, 0.0, bad)] {
    expect Bounds.around(strokes(ten)).confine(wanted) is none
  }
}

fn fits(text: Str, at: Placing) -> Bool {
  points = written_at(at, strokes(text).flat_map(points => points))
  0.6 <= at.size <= 1.2
    and points.all(point => max((point.x - 0.5).abs(), (point.y - 0.5).abs()) < 0.5 + 1e-12)
}

fn nudged(from: F64, toward: F64) -> F64 { from + (toward - from).clamp(-1e-6, 1e-6) }

test "a placing is changed as little as puts the character inside" (seed: Int) {
  var rng = random.new(seed)
  for text in characters {
    wanted = placing(0.4 + rng.float(), 60.0 * rng.float() - 30.0, 60.0 * rng.float() - 30.0)
    at = confined(text, wanted)
    expect fits(text, at)
    expect confined(text, teachers_placing) == teachers_placing
    if fits(text, wanted) { expect at == wanted }

    // Any step back toward what was wanted would break a rule.
    for back in [
      Placing { ..at, size: nudged(at.size, wanted.size) },
      Placing { ..at, right: nudged(at.right, wanted.right) },
      Placing { ..at, down: nudged(at.down, wanted.down) },
    ] {
      expect back == at or not fits(text, back)
    }
  }
}

test "a remark is for a size under 0.8, or a shift of over 5%" {
  expect placing(0.8, 5.0, -5.0).remarks() == [] and placing(1.2, -5.0, 5.0).remarks() == []
  expect placing(0.799, 0.0, 0.0).remarks() == [:small]
  expect placing(1.0, 5.01, -5.01).remarks() == [:right, :high]
  expect placing(0.6, -5.01, 5.01).remarks() == [:small, :left, :low]
}
