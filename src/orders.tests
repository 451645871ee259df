import ./cell { Mark }

fn cell_of(written: [Int]) -> Cell {
  Cell { marks: written.map(stroke => Mark { stroke, credit: none }) }
}

test is_complete {
  [2, 0, 1], 3    => true
  [0, 1], 3       => false
  [0, 1, 2, 0], 3 => false
  [0, 1, 1], 3    => false
  [1, 2, 3], 3    => false
  [-1, 0, 1], 3   => false
}

test "the standard order is taught until the child departs from it" {
  var orders = Orders.standard(3)
  expect orders.allow([1, 2, 0])
  expect orders.first_due(cell_of([])) == 0
  expect orders.first_due(cell_of([0])) == 1
  expect orders.first_due(cell_of([1])) == 2
  expect orders.first_due(cell_of([1, 2, 0])) is none
}

test "half of one order and half of another isn't an order" {
  var orders = Orders.standard(4)
  expect orders.allow([1, 0, 3, 2])
  expect orders.is_due(cell_of([0, 1]), 2) and orders.is_due(cell_of([1, 0]), 3)
  expect not orders.is_due(cell_of([0, 1]), 3) and not orders.is_due(cell_of([1, 0]), 2)
}

test "an incomplete order is left out" {
  var orders = Orders.standard(2)
  expect not orders.allow([1, 1])
  expect not orders.is_due(cell_of([]), 1)
}
