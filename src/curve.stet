// Turns the points that a pen reports into a form that doesn't depend on how fast it moved.

import vectors { Vec2, vec2 }

// A place in the square cell that a character is written in. (0, 0) is the cell's top left corner,
// and (1, 1) is its bottom right.
pub data Point { x: F64, y: F64 }

pub const sample_count = 32

// A point this far out is nowhere near any model, and a much further one would overflow a length.
const horizon = 1e6

// The pen has to move this far to count, or its trembling would add to a stroke's length.
pub const min_step = 0.015

// A gentler turn than this is a straight line whose points have been rounded.
const min_bend = 0.1.to_radians()

// A sharper turn than this is a corner. Gentler ones can come from trembling.
pub const min_corner_angle = 60.0.to_radians()

// A stroke's heading at each end is measured over this length. A turn that's less than about half
// as long is a flick of the pen, and a longer one is a hook.
pub const tip_length = 0.06

pub type Samples = [Vec2<F64>; sample_count]

pub data Curve {
  // These are evenly spaced, from where the pen went down to where it was lifted.
  samples: Samples,
  length: F64,
  start_heading: Vec2<F64>,
  end_heading: Vec2<F64>,
  // It runs between these distances along the pen's line, which its parts and its reverse share.
  line: Frozen<Polyline>,
  from: F64,
  to: F64,
}

// Returns none if there are no points.
pub fn Curve.through(points: [Point]) -> Curve? {
  line = Frozen.of(try Polyline.through(points))
  Curve.along(line, 0.0, line.length())
}

fn Curve.along(line: Frozen<Polyline>, from: F64, to: F64) -> Curve {
  length = (to - from).abs()
  tip = min(tip_length, length)
  start = line.at(from)
  var samples = [start; sample_count]
  for i in 1..sample_count {
    samples[i] = line.at(advance(from, to, length * F64(i) / F64(sample_count - 1)))
  }

  start_heading = line.at(advance(from, to, tip)) - start
  end_heading = line.at(to) - line.at(advance(to, from, tip))
  Curve { samples, length, start_heading, end_heading, line, from, to }
}

fn advance(from: F64, toward: F64, distance: F64) -> F64 {
  if from <= toward { from + distance } else { from - distance }
}

pub fn Curve.at(self, distance: F64) -> Vec2<F64> { @line.at(advance(@from, @to, distance)) }

// Returns the straight way from one distance along the curve to another.
pub fn Curve.chord(self, start: F64, end: F64) -> Vec2<F64> { @at(end) - @at(start) }

// Returns what lies between two distances from the curve's start.
pub fn Curve.part(self, start: F64, end: F64) -> Curve {
  Curve.along(@line, advance(@from, @to, start), advance(@from, @to, end))
}

// Returns the same curve, drawn from its other end.
pub fn Curve.reversed(self) -> Curve {
  var samples = @samples
  samples.reverse()
  Curve {
    ..self,
    samples,
    start_heading: -@end_heading,
    end_heading: -@start_heading,
    from: @to,
    to: @from,
  }
}

// `distance` is from the curve's start, and `turn` is an angle to either side.
pub data Corner { distance: F64, turn: F64 }

// Returns the corners from first to last, including those of hooks and flicks.
pub fn Curve.corners(self) -> List<Corner> {
  @line.corners
    .filter(corner => min(@from, @to) < corner.distance < max(@from, @to))
    .map(corner => Corner { ..corner, distance: (corner.distance - @from).abs() })
    .sorted_by(corner => corner.distance)
}

// Returns the smaller angle from `a` to `b`, which is positive if it's clockwise on the display.
pub fn turn_between(a: Vec2<F64>, b: Vec2<F64>) -> F64 { a.cross(b).atan2(a.dot(b)) }

pub fn angle_between(a: Vec2<F64>, b: Vec2<F64>) -> F64 { turn_between(a, b).abs() }

type Polyline { vertices: List<Vertex>, corners: List<Corner> = [] } where vertices.size >= 1

// `distance` is how far the pen had traveled when it got there.
data Vertex { place: Vec2<F64>, distance: F64 }

// Follows the pen in steps that are too long to be trembling. A step could cut across a corner, and
// take much of a small hook with it, so there it goes by way of the corner's point.
fn Polyline.through(points: [Point]) -> Polyline? {
  places = turning_places(points)
  start = try places.first()
  steps = steps_along(places)
  var line = Polyline { vertices: [Vertex { place: start, distance: 0.0 }] }
  for i, step in steps {
    incoming = steps[max(i - 1, 0)].whole
    outgoing = steps[min(i + 1, steps.size - 1)].whole
    if turn_between(incoming, outgoing).abs() > min_corner_angle {
      line.add_leg(step.to_widest)
      line.add_leg(step.whole - step.to_widest)
    } else {
      line.add_leg(step.whole)
    }
  }

  line.corners = line.find_corners()
  line
}

fn Polyline.add_leg(edit self, leg: Vec2<F64>) {
  Vertex { place, distance } = @vertices[@vertices.size - 1]
  @vertices.push(Vertex { place: place + leg, distance: distance + leg.length() })
}

// Leaves out the points that the pen went straight through, which only tell how fast it moved.
fn turning_places(points: [Point]) -> List<Vec2<F64>> {
  var places = List<Vec2<F64>>()
  for point in points {
    place = place_of(point)
    if places.last() is some(last) {
      // The pen is at rest, and rounding mustn't give it a heading.
      if (place - last).length() < 1e-9 { continue }
      if places.get(places.size - 2) is some(before)
          and turn_between(last - before, place - last).abs() < min_bend {
        _ = places.pop()
      }
    }

    places.push(place)
  }

  places
}

fn place_of(point: Point) -> Vec2<F64> {
  vec2(point.x.clamp(-horizon, horizon), point.y.clamp(-horizon, horizon))
}

// These lead from a step's start to its end, and to the point that's furthest out of its way.
data Step { whole: Vec2<F64>, to_widest: Vec2<F64> }

fn steps_along(places: [Vec2<F64>]) -> List<Step> {
  var steps = List<Step>(), from = 0
  for to in 1..places.size {
    start = places[from]
    end = places[to]
    if (end - start).length() < min_step and to < places.size - 1 { continue }

    skipped = places[from + 1..to]
    widest = skipped.max_by(place => (place - start).length() + (end - place).length()) else end
    steps.push(Step { whole: end - start, to_widest: widest - start })
    from = to
  }

  steps
}

fn Polyline.length(self) -> F64 { @vertices[@vertices.size - 1].distance }

// Returns where the pen was once it had traveled `distance`, or the nearer end if it never had.
fn Polyline.at(self, distance: F64) -> Vec2<F64> {
  next = @vertices.partition_point(vertex => vertex.distance <= distance)
  from = @vertices.get(next - 1) else return @vertices[0].place
  to = @vertices.get(next) else return from.place
  from.place.mix(to.place, (distance - from.distance) / (to.distance - from.distance))
}

fn Polyline.turn_at(self, distance: F64, reach: F64) -> F64 {
  place = @at(distance)
  turn_between(place - @at(distance - reach), @at(distance + reach) - place).abs()
}

// A turn is measured over a tip's length on each side, so that a rounded corner counts too. That
// makes the vertices next to a corner look sharp as well, and only the sharpest of them is kept.
fn Polyline.find_corners(self) -> List<Corner> {
  var corners = List<Corner>()
  for vertex in @vertices {
    distance = vertex.distance
    if min(distance, @length() - distance) < min_step { continue }
    turn = @turn_at(distance, tip_length)
    if turn <= min_corner_angle { continue }

    if corners.last() is some(last) and distance - last.distance < tip_length {
      if turn <= last.turn { continue }
      _ = corners.pop()
    }

    corners.push(Corner { distance, turn })
  }

  corners
}
