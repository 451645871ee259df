// The strokes on the display, in the order in which they were written.

import ./follow { Ink }
import ./placing { Placing }

// One model stroke that has been written. It has no credit if the coach filled it in.
pub data Mark { stroke: Int, credit: Credit? }

pub data Credit {
  // What taking the stroke back restores.
  placing_before: Placing,
  // What the placing is fitted to. This is none if the practice isn't following.
  ink: Ink?,
}

pub data Cell { marks: List<Mark> = [] }

// Returns the stroke that comes next in `order`, if what's written is the start of it.
pub fn Cell.next_in(self, order: [Int]) -> Int? {
  claim (result is not none) == (@marks.size < order.size and order[..@marks.size] == @written())
  claim if result is some(stroke) { stroke == order[@marks.size] }

  if @marks.size < order.size and every i, mark in @marks { order[i] == mark.stroke } {
    order[@marks.size]
  } else {
    none
  }
}

pub fn Cell.credited(self) -> List<Int> {
  claim result == credited_in(@marks)

  var strokes = List<Int>()
  strokes.reserve(@marks.size)
  for mark in @marks {
    if mark.credit is not none { strokes.push(mark.stroke) }
  }

  strokes
}

pub fn Cell.ink(self) -> List<Ink> { @marks.filter_map(mark => mark.credit?.ink) }

pub spec fn Cell.written(self) -> [Int] { @marks.map(mark => mark.stroke) }

pub spec fn Cell.has_filled_in(self, stroke: Int) -> Bool {
  any mark in @marks { mark.stroke == stroke and mark.credit is none }
}

// Its claims say that it has the strokes with credit, and no others.
spec fn credited_in(marks: [Mark]) -> [Int] {
  claim result.size <= marks.size
  claim (result.size == 0) == every mark in marks { mark.credit is none }
  claim every stroke in result {
    any mark in marks { mark.stroke == stroke and mark.credit is not none }
  }

  claim every mark in marks {
    if mark.credit is not none { result.has(mark.stroke) }
  }

  last = marks.last() else return []
  earlier = credited_in(marks[..marks.size - 1])
  if last.credit is none { earlier } else { earlier + [last.stroke] }
}
