import random
import ./character { Character }
import ./curve { Point }
import ./handwriting {
  broken_off, by_hand, characters, placing, shifted, sparse_pen, spring, stroke, strokes, thanks,
  three, toward, traced, truth,
}
import ./helpers { recognized }

test "each stroke of real characters is recognized in a child's hand" (seed: Int) {
  for text in characters {
    character = Character.new(strokes(text), [])
    for i, model in strokes(text) {
      drawn = by_hand(model, seed)
      expect recognized(character, drawn) == Match { stroke: i, quality: :good }
      expect recognized(character, drawn.reversed()) == Match { stroke: i, quality: :backwards }
    }
  }
}

// A stroke that's only a little short is good for its model, and isn't broken off.
fn is_whole(drawn: [Point], model: [Point]) -> Bool {
  recognized(Character.new([model], []), drawn)?.quality == :good
}

test "a stroke that's broken off anywhere is the wrong shape for that stroke" {
  models = strokes(each(characters))
  character = Character.new(models, [])
  for i, model in models {
    for drawn in broken_off(model) {
      if is_whole(drawn, model) { continue }
      expect recognized(character, drawn) == Match { stroke: i, quality: :misshapen }
    }
  }
}

test "a trace that stops early is never taken for another stroke" {
  models = strokes(each(characters))
  character = Character.new(models, [])
  for i, model in models {
    for drawn in broken_off(model) { expect recognized(character, drawn)?.stroke == i }
  }
}

test "a stroke that's only a little short is good, in dense characters too" {
  models = strokes(if each(true, false) { each(characters) } else { "10,40 90,40; 10,48 90,48" })
  character = Character.new(models, [])
  for i, model in models {
    points = traced(model, 0.5)
    for percent in [80, 85, 90, 95] {
      drawn = points[..points.size * percent / 100 + 1]
      if not is_whole(drawn, model) { continue }
      expect recognized(character, drawn) == Match { stroke: i, quality: :good }
    }
  }
}

test "a stroke that's broken off in a child's hand is named too" (seed: Int) {
  var rng = random.new(seed)
  models = strokes(characters[rng.below(characters.size)])
  character = Character.new(models, [])
  for i, model in models {
    beginnings = broken_off(model)
    drawn = by_hand(beginnings[rng.below(beginnings.size)], seed)
    if is_whole(drawn, model) { continue }
    expect recognized(character, drawn) == Match { stroke: i, quality: :misshapen }
  }
}

type Hundredths = Int where 0 <= it <= 100
type Sketch = List<(Hundredths, Hundredths)> where 2 <= it.size <= 6

fn points_of(sketch: Sketch) -> List<Point> {
  sketch.map(((x, y)) => Point { x: F64(x) / 100.0, y: F64(y) / 100.0 })
}

fn any_sketch(edit rng: random.Rng) -> Sketch {
  List.filled_by(rng.between(2, 6), _ => (rng.between(0, 100), rng.between(0, 100)))
}

// Leaves out each stroke that a character can't have after the ones before it.
fn allowed_strokes(sketches: [Sketch]) -> List<List<Point>> {
  var models = List<List<Point>>()
  for sketch in sketches {
    models.push(points_of(sketch))
    _ = Character.new(models, []) catch _ { _ = models.pop() }
  }

  models
}

fn check_exact_copies(models: [List<Point>]) {
  if models.is_empty() { return }
  character = Character.new(models, [])
  for i, model in models {
    expect recognized(character, model) == Match { stroke: i, quality: :good }
  }
}

// The work grows as the cube of this, so larger characters are only tried once they're complete.
type FewSketches = List<Sketch> where it.size <= 48

test "an exact copy is good after each stroke that's added to a character" (sketches: FewSketches) {
  set_time_limit(120s)
  models = allowed_strokes(sketches)
  for count in 1..=models.size { check_exact_copies(models[..count]) }
}

test "an exact copy of any model that's allowed is good" (sketches: List<Sketch>) {
  set_time_limit(120s)
  check_exact_copies(allowed_strokes(sketches))
}

// Few generated lists are this long, so this makes sure of the size.
test "an exact copy is good in a character of over 200 strokes" {
  set_time_limit(120s)
  var rng = random.new(each(0..4))
  models = allowed_strokes(List.filled_by(220, _ => any_sketch(edit rng)))
  expect models.size > 200
  check_exact_copies(models)
}

fn check_trace_as_placed(model: [Point], seed: Int) {
  var rng = random.new(seed)
  character = Character.new([model], []) catch _ { return }
  wanted = placing(0.5 + 0.8 * rng.float(), 100.0 * rng.float() - 50.0, 100.0 * rng.float() - 50.0)
  at = character.bounds.confine(wanted) else panic("not finite")
  shown = character.bounds.place(model, at)
  expect shown.all(point => 0.0 <= point.x <= 1.0 and 0.0 <= point.y <= 1.0)
  expect recognized(character, shown.map(point => at.undo(point)))
    == Match { stroke: 0, quality: :good }
}

test "any model is good when it's traced as placed" (sketch: Sketch, seed: Int) {
  check_trace_as_placed(points_of(sketch), seed)
}

test "rounding doesn't spoil the trace of a model whose corner is just on a limit" {
  model = stroke(each("2,2 1,0 2,2 1,0", "24,23 24,20 18,20 16,0"))
  for seed in 0..20 { check_trace_as_placed(model, seed) }
}

// Returns a long or a short stroke that ends in up to four small legs, which may double back.
fn any_knotted_stroke(edit rng: random.Rng) -> List<Point> {
  var points = stroke("{rng.between(0, 50)},{rng.between(0, 50)} 50,50")
  for _ in 0..rng.between(1, 4) {
    length = F64(rng.between(1, 8))
    points.push(toward(points[points.size - 1], 15 * rng.below(24), length))
  }

  if rng.chance(0.5) { points.reversed() } else { points }
}

test "any model is good when it's traced, at any pen speed" (seed: Int) {
  var rng = random.new(seed)
  for _ in 0..10 {
    model = any_knotted_stroke(edit rng)
    character = Character.new([model], []) catch _ { continue }
    drawn = traced(model, 0.1 + 1.9 * rng.float())
    expect recognized(character, drawn) == Match { stroke: 0, quality: :good }
  }
}

test "a tip that doubles back can be traced by a pen that reports none of its corners" {
  model = stroke(each("15,50 85,48 82,48 83,48", "17,50 15,48 15,50 85,48"))
  character = Character.new([model], [])
  fine = traced(model, 0.1)
  for stride in 2..=12 {
    drawn = fine.chunks(stride).map(chunk => chunk[0]) + model.last_items(1)
    expect recognized(character, drawn) == Match { stroke: 0, quality: :good }
  }
}

test "of two close parallel strokes, the nearer is meant" {
  character = Character.new(strokes("30,40 70,40; 30,48 70,48"), [])
  expect recognized(character, stroke("30,43 70,43"))?.stroke == 0
  expect recognized(character, stroke("30,45 70,45"))?.stroke == 1
}

test "in a dense character, a stroke is itself until it's halfway to its neighbor" {
  // Each row has two like strokes, and how far the second is below the first.
  (text, upper, lower, gap) = each(
    (truth, 4, 5, 9.0),
    (truth, 5, 6, 9.0),
    (spring, 0, 1, 12.0),
    (spring, 7, 8, 14.0),
    (thanks, 5, 6, 11.0),
  )
  models = strokes(text)
  character = Character.new(models, [])
  for (from, to, degrees) in [(upper, lower, 90), (lower, upper, 270)] {
    near = shifted(models[from], degrees, gap / 2.0 - 0.3)
    far = shifted(models[from], degrees, gap / 2.0 + 0.3)
    expect recognized(character, near) == Match { stroke: from, quality: :good }
    expect recognized(character, far) == Match { stroke: to, quality: :good }
    expect recognized(character, near.reversed()) == Match { stroke: from, quality: :backwards }
    expect recognized(character, far.reversed()) == Match { stroke: to, quality: :backwards }
  }
}

test "a bad stroke in a dense character doesn't pass for a neighbor" (seed: Int) {
  for (text, meant, drawn) in [
    (truth, 5, "34,59 48,45 62,59"),        // An arch for the middle one of the three
    (truth, 5, "34,52 62,52 56,58"),        // The same stroke with a hook
    (truth, 3, "33,31 68,31 68,72 60,66"),  // A hook on the 横折
    (spring, 1, "30,41 50,20 70,39"),       // An arch for the second 横
    (thanks, 4, "37,24 55,22 55,89"),       // 身 without its hook
    (thanks, 10, "83,10 83,91"),            // 寸 without its hook
    (thanks, 10, "83,10 83,91 88,82"),      // 寸 with a sharp hook to the right
  ] {
    character = Character.new(strokes(text), [])
    expect recognized(character, stroke(drawn)) == Match { stroke: meant, quality: :misshapen }

    // The hand's drift can take it nearer to a neighbor, but it's still the wrong shape.
    expect recognized(character, by_hand(stroke(drawn), seed))?.quality == :misshapen
  }
}

test "a stroke of the right shape is preferred to a nearer one of another shape" {
  character = Character.new(strokes("45,20 45,80; 55,20 55,80 47,74"), [])
  expect recognized(character, stroke("48,20 48,80 40,74")) == Match { stroke: 1, quality: :good }

  // A plain 竖 has the shape of the 竖钩's beginning too, so there the nearer one is meant.
  expect recognized(character, stroke("49,20 49,80")) == Match { stroke: 0, quality: :good }
  expect recognized(character, stroke("52,20 52,80")) == Match { stroke: 1, quality: :misshapen }
}

test "a whole stroke wins a tie with a beginning, whichever is listed first" {
  (text, whole, bent) =
    each(("30,31 70,31 70,80; 30,43 70,43", 1, 0), ("30,43 70,43; 30,31 70,31 70,80", 0, 1))
  character = Character.new(strokes(text), [])
  for gap in [0.1, 0.7, 2.3, sparse_pen] {
    halfway = traced(stroke("30,37 70,37"), gap)
    expect recognized(character, halfway) == Match { stroke: whole, quality: :good }
    expect recognized(character, shifted(halfway, 270, 0.03))
      == Match { stroke: bent, quality: :misshapen }
  }
}

test "a stroke that lies on the beginning of another can be traced" {
  character = Character.new(strokes("20,30 60,30 60,80; 20,30 60,30"), [])
  drawn = traced(stroke("20,30 60,30"), each(0.1, 0.7, 2.3, sparse_pen))
  expect recognized(character, drawn) == Match { stroke: 1, quality: :good }
}

test "a beginning is drawn forwards, and competes with a whole stroke that's drawn backwards" {
  character = Character.new(strokes("30,31 70,31 70,80; 70,43 30,43"), [])
  expect recognized(character, stroke("70,31 30,31")) == Match { stroke: 1, quality: :good }
  expect recognized(character, stroke("30,36 70,36")) == Match { stroke: 0, quality: :misshapen }
  expect recognized(character, stroke("30,38 70,38")) == Match { stroke: 1, quality: :backwards }
}

test "a drawing needs half the length of the shortest beginning" {
  character = Character.new(strokes("5,50 95,50"), [])
  expect recognized(character, stroke("5,50 20.1,50")) == Match { stroke: 0, quality: :misshapen }
  expect recognized(character, stroke("5,50 19.9,50")) is none
}

test "an opening flick or hook alone isn't a beginning, but a longer first leg is" {
  (start, is_beginning) =
    each(("48,9", false), ("40.1,10", false), ("39.9,10", true), ("42,21", false), ("41,22", true))
  character = Character.new(strokes("{start} 50,10 50,90"), [])
  expect recognized(character, stroke("{start} 50,10"))
    == if is_beginning { Match { stroke: 0, quality: :misshapen } } else { none }
}

test "a bad stroke is matched to the model that it's near, if there is one" {
  character = Character.new(strokes(three), [])
  arch = stroke("28,58 40,42 60,42 72,58")
  expect recognized(character, arch) == Match { stroke: 1, quality: :misshapen }
  expect recognized(character, stroke("95,5 95,95")) is none
}

test "one wild point makes any stroke unrecognized, wherever it comes and however far it is" {
  far = each(1.0, -1.0) * each(1e3, 1e17, 1e153, 1e155, 1e300, F64.max_value())
  character = Character.new(strokes(thanks), [])
  for model in strokes(thanks) {
    for at in 0..=model.size {
      for (x, y) in [(far, 0.5), (0.5, far), (far, -far)] {
        expect recognized(character, model[..at] + [Point { x, y }] + model[at..]) is none
      }
    }
  }
}
