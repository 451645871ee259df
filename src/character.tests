import ./handwriting { shifted, strokes, ten, toward }
import ./helpers { recognized }
import ./recognition { Match }

test "a character that can't be taught is refused" {
  expect Character.new([], []) fails :no_strokes
  expect Character.new(strokes("10,10 90,10; 10,50 400,50"), []) fails :outside_cell(1)
  expect Character.new([[Point { x: 0.0 / 0.0, y: 0.5 }]], []) fails :outside_cell(0)
  expect Character.new(strokes("10,10 90,10; "), []) fails :too_short(1)
  expect Character.new(strokes("10,10 11,10"), []) fails :too_short(0)
  expect Character.new(strokes("10,10 90,10; 10,10 50,10 90,10"), []) fails :repeated_stroke(1)
  expect Character.new(strokes("10,10 90,10; 90,10 10,10"), []) fails :repeated_stroke(1)
  expect Character.new(strokes(ten), [[1, 0], [1, 2]]) fails :incomplete_order(1)
}

test "a model may touch the edge of the cell, but not cross it" {
  expect Character.new(strokes("0,0 100,100"), []) succeeds
  outside = each("-0.01,50", "100.01,50", "50,-0.01", "50,100.01")
  expect Character.new(strokes("40,40 {outside} 60,60"), []) fails :outside_cell(0)
}

test "a model of just over 2% can be taught, and one of just under is refused" {
  start = Point { x: 0.5, y: 0.5 }
  degrees = each(0, 45, 90, 200)
  expect Character.new([[start, toward(start, degrees, 1.99)]], []) fails :too_short(0)

  model: List<Point> = [start, toward(start, degrees, 2.01)]
  character = Character.new([model], [])
  expect recognized(character, model) == Match { stroke: 0, quality: :good }
  expect recognized(character, model.reversed()) == Match { stroke: 0, quality: :backwards }
}

test "models just over 1% apart are told apart, and ones just under are refused" {
  degrees = each(0, 45, 90, 270)
  is_reversed = each(false, true)
  earlier = strokes(ten)
  twin = if is_reversed { earlier[0].reversed() } else { earlier[0] }
  expect Character.new(earlier + [shifted(twin, degrees, 0.99)], []) fails :repeated_stroke(2)

  models = earlier + [shifted(twin, degrees, 1.01)]
  character = Character.new(models, [])
  for i, model in models {
    expect recognized(character, model) == Match { stroke: i, quality: :good }
  }
}
