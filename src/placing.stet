// How large a character is written and where, and which placings keep it inside its cell.

import ./curve { Point }

// The whole character is scaled by `size` about the cell's center, and then moved right and down by
// these fractions of the cell.
pub data Placing { size: F64, right: F64, down: F64 }

pub const teachers_placing = Placing { size: 1.0, right: 0.0, down: 0.0 }

const min_size = 0.6
const max_size = 1.2

pub fn Placing.apply(self, point: Point) -> Point {
  Point { x: scaled(point.x, @size) + @right, y: scaled(point.y, @size) + @down }
}

// Returns where a point on the display would be at the teacher's placing.
pub fn Placing.undo(self, point: Point) -> Point {
  claim if self == (Placing { size: 1.0, right: 0.0, down: 0.0 }) { identical(result, point) }

  if self == teachers_placing { return point }
  Point { x: unscaled(point.x - @right, @size), y: unscaled(point.y - @down, @size) }
}

// This is arranged so that nothing is rounded at size 1.
fn scaled(at: F64, size: F64) -> F64 { at * size + (1.0 - size) / 2.0 }

// Keeping 12 decimal places gives an exact trace the teacher's own numbers back. An error in the
// last bit could change its verdict, if the model has a corner that's just on a limit.
fn unscaled(at: F64, size: F64) -> F64 { ((at - (1.0 - size) / 2.0) / size * 1e12).round() / 1e12 }

// What a teacher would say about a finished character that doesn't fill its cell.
pub type Remark = small | left | right | high | low

const min_unremarked_size = 0.8
const max_unremarked_shift = 0.05

pub fn Placing.remarks(self) -> List<Remark> {
  claim result.has(:small) == (@size < 0.8)
  claim result.has(:left) == (@right < -0.05) and result.has(:right) == (@right > 0.05)
  claim result.has(:high) == (@down < -0.05) and result.has(:low) == (@down > 0.05)

  var remarks = List<Remark>()
  if @size < min_unremarked_size { remarks.push(:small) }
  if @right < -max_unremarked_shift { remarks.push(:left) }
  if @right > max_unremarked_shift { remarks.push(:right) }
  if @down < -max_unremarked_shift { remarks.push(:high) }
  if @down > max_unremarked_shift { remarks.push(:low) }
  remarks
}

// The smallest box around a character at the teacher's placing.
pub type Bounds { x: Span, y: Span }

type Span { low: F64, high: F64 }
  claim 0.0 <= @low <= 1.0 and 0.0 <= @high <= 1.0

pub fn Bounds.around(strokes: [List<Point>]) -> Bounds {
  proved require every points in strokes {
    every point in points { 0.0 <= point.x <= 1.0 and 0.0 <= point.y <= 1.0 }
  }

  claim every points in strokes { result.holds(points) }

  empty = Span { low: 1.0, high: 0.0 }
  var bounds = Bounds { x: empty, y: empty }
  for i, points in strokes {
    for at, point in points {
      invariant bounds.holds(points[..at]) and every j in 0..i { bounds.holds(strokes[j]) }

      bounds = Bounds { x: bounds.x.including(point.x), y: bounds.y.including(point.y) }
    }
  }

  bounds
}

fn Span.including(self, at: F64) -> Span {
  proved require 0.0 <= at <= 1.0

  Span { low: min(@low, at), high: max(@high, at) }
}

// Returns the allowed placing that's nearest in size, and then in shift. Returns none if `wanted`
// isn't finite.
pub fn Bounds.confine(self, wanted: Placing) -> Placing? {
  claim (result is not none)
    == (wanted.size.is_finite() and wanted.right.is_finite() and wanted.down.is_finite())

  claim if result is some(placing) { @allows(placing) }

  if not (wanted.size.is_finite() and wanted.right.is_finite() and wanted.down.is_finite()) {
    return none
  }

  size = @allowed_size(wanted.size)
  Placing {
    size,
    right: @x.fitting_shift(size, wanted.right),
    down: @y.fitting_shift(size, wanted.down),
  }
}

// Brings a size into range, and then reduces it if the character is too big for the cell.
pub fn Bounds.allowed_size(self, wanted: F64) -> F64 {
  claim if not wanted.is_nan() {
    0.6 <= result <= 1.2 and @x.has_room(result) and @y.has_room(result)
  }

  @y.fitting_size(@x.fitting_size(wanted.clamp(min_size, max_size)))
}

fn Span.fitting_size(self, size: F64) -> F64 {
  claim if 0.6 <= size <= 1.2 { 0.6 <= result <= size and @has_room(result) }

  length = @high - @low
  if size * length > 1.0 { min(size, 1.0 / length) } else { size }
}

// If the span fills the cell, rounding can make these limits cross, which `clamp` doesn't allow.
fn Span.fitting_shift(self, size: F64, shift: F64) -> F64 {
  proved require 0.6 <= size <= 1.2 and @has_room(size) and shift.is_finite()
  claim @allows(size, result)

  max(min(shift, 1.0 - scaled(@high, size)), -scaled(@low, size))
}

// Returns one of the character's strokes as it's shown at an allowed placing.
pub fn Bounds.place(self, points: [Point], placing: Placing) -> List<Point> {
  proved require @holds(points) and @allows(placing)
  claim is_shown_at(placing, points, result)

  points.map(point => onto_cell(placing.apply(point)))
}

// Rounding can put a point that's placed on the cell's edge a hair outside it.
fn onto_cell(point: Point) -> Point {
  Point { x: point.x.clamp(0.0, 1.0), y: point.y.clamp(0.0, 1.0) }
}

// These don't share the code's formula or constants, and leave a little room for rounding.
spec fn placed_at(at: F64, size: F64, shift: F64) -> F64 { 0.5 + size * (at - 0.5) + shift }

// Each point is in the cell, and is where the placing puts it, so it wasn't pushed in to get there.
pub spec fn is_shown_at(placing: Placing, points: [Point], shown: [Point]) -> Bool {
  shown.size == points.size and every i in 0..points.size {
    0.0 <= shown[i].x <= 1.0
      and 0.0 <= shown[i].y <= 1.0
      and (shown[i].x - placed_at(points[i].x, placing.size, placing.right)).abs() <= 1e-9
      and (shown[i].y - placed_at(points[i].y, placing.size, placing.down)).abs() <= 1e-9
  }
}

pub spec fn Bounds.holds(self, points: [Point]) -> Bool {
  every point in points {
    @x.low <= point.x <= @x.high and @y.low <= point.y <= @y.high
  }
}

pub spec fn Bounds.allows(self, placing: Placing) -> Bool {
  0.6 <= placing.size <= 1.2
    and @x.allows(placing.size, placing.right)
    and @y.allows(placing.size, placing.down)
}

spec fn Span.allows(self, size: F64, shift: F64) -> Bool {
  -2.0 <= shift <= 2.0
    and placed_at(@low, size, shift) >= -1e-12
    and placed_at(@high, size, shift) <= 1.0 + 1e-12
}

spec fn Span.has_room(self, size: F64) -> Bool { size * (@high - @low) <= 1.0 + 1e-14 }
