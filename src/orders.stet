// The orders in which a character's strokes may be written. Strokes are numbered from 0.

import ./cell { Cell }

// The first order is the standard one, which is taught until the child departs from it.
pub type Orders { pub readonly stroke_count: Size, pub readonly all: List<List<Int>> }
  claim @all.size >= 1
  claim every order in @all { is_complete(order, @stroke_count) }

// Returns the order 0, 1, 2 and so on, with no alternatives.
pub fn Orders.standard(stroke_count: Size) -> Orders {
  claim result.stroke_count == stroke_count and result.all.size == 1
  claim every i in 0..stroke_count { result.all[0][i] == i }

  Orders { stroke_count, all: [List.filled_by(stroke_count, i => i)] }
}

// Adds an alternative, or returns false if it doesn't have every stroke exactly once.
pub fn Orders.allow(edit self, order: [Int]) -> Bool {
  claim result == is_complete(order, @stroke_count)
  claim @all == if result { old @all + [order] } else { old @all }
  claim @stroke_count == old @stroke_count

  if not is_complete(order, @stroke_count) { return false }
  @all.push(order)
  true
}

fn is_complete(order: [Int], stroke_count: Size) -> Bool {
  order.size == stroke_count and every i in 0..order.size {
    0 <= order[i] < stroke_count and every j in 0..i { order[j] != order[i] }
  }
}

// The other claims rest on `is_complete`, so this checks it against what a teacher would say.
pub proof fn complete_means_each_stroke_once(order: [Int], stroke_count: Size) {
  claim is_complete(order, stroke_count) == has_each_stroke_once(order, stroke_count)

  if is_complete(order, stroke_count) {
    pigeonhole_in_range(order, stroke => stroke, 0, stroke_count)
  }

  if has_each_stroke_once(order, stroke_count) {
    pigeonhole(range_list(0, stroke_count), stroke => stroke, order)
  }
}

// With no room to spare, an order that has every stroke can't have one twice.
pub spec fn has_each_stroke_once(order: [Int], stroke_count: Int) -> Bool {
  order.size == stroke_count and every stroke in 0..stroke_count { order.has(stroke) }
}

// Says whether one of the orders has `stroke` straight after all that's written.
pub fn Orders.is_due(self, cell: Cell, stroke: Int) -> Bool {
  claim result == any order in @all { begins_with(order, cell.written() + [stroke]) }

  @all.any(order => cell.next_in(order) == stroke)
}

// Returns the next stroke in the first order that the child can still be following.
pub fn Orders.first_due(self, cell: Cell) -> Int? {
  claim if result is some(stroke) { 0 <= stroke < @stroke_count and @is_due(cell, stroke) }
  claim (result is none) == every order in @all { not continues(order, cell.written()) }
  claim if result is some(stroke) { @teaches_next(cell.written(), stroke) }

  order = try @all.first_where(order => cell.next_in(order) is not none)
  cell.next_in(order)
}

// Says whether `stroke` comes after `written` in the first order that fits it.
pub spec fn Orders.teaches_next(self, written: [Int], stroke: Int) -> Bool {
  any i in 0..@all.size {
    begins_with(@all[i], written + [stroke])
      and every j in 0..i { not begins_with(@all[j], written) }
  }
}

spec fn continues(order: [Int], written: [Int]) -> Bool {
  written.size < order.size and begins_with(order, written)
}

pub spec fn begins_with(order: [Int], start: [Int]) -> Bool {
  start.size <= order.size and order[..start.size] == start
}
