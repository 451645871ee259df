// Generates model strokes, and drawings of them that stray by a known amount.

import math { pi }
import random
import vectors { Vec2, vec2 }
import ./curve { Point }

pub fn between(edit rng: random.Rng, low: F64, high: F64) -> F64 {
  low + (high - low) * rng.float()
}

pub fn either_side(edit rng: random.Rng) -> F64 {
  if rng.below(2) == 0 { 1.0 } else { -1.0 }
}

fn direction(degrees: F64) -> Vec2<F64> {
  vec2(degrees.to_radians().cos(), degrees.to_radians().sin())
}

// How a drawing strays to the side. A kink is a bow of two straight lines.
pub type Stray = arc | kink(F64) | zigzag(Int) | wave(F64, F64)

// Returns how far it has strayed, from -1 to 1, at `part` of the way along the stroke.
fn Stray.at(self, part: F64) -> F64 {
  match self {
    :arc => 4.0 * part * (1.0 - part)
    :kink(peak) => min(part / peak, (1.0 - part) / (1.0 - peak))
    :zigzag(teeth) => (pi * F64(teeth) * part).sin().asin() * 2.0 / pi
    :wave(crests, phase) => (pi * crests * part + phase).sin()
  }
}

// A stroke with no corner, apart from its hooks. Lengths are in hundredths of the cell.
pub data Sweep { degrees: F64, length: F64, bow: F64, opening: Tail?, closing: Tail? }

// A hook or a flick, which turns by so many degrees from the stroke that it's on.
pub data Tail { turn: F64, length: F64 }

pub fn Sweep.points(self, stray: Stray = :arc, amount: F64 = 0.0) -> List<Point> {
  var places = List.filled_by(121, i => {
    part = F64(i) / 120.0
    vec2((part - 0.5) * @length, @bow * Stray.arc.at(part) + amount * stray.at(part))
  })

  lean = (4.0 * @bow / @length).atan().to_degrees()
  if @closing is some(tail) {
    places.push(places[120] + direction(tail.turn - lean) * tail.length)
  }

  if @opening is some(tail) {
    places.insert(0, places[0] - direction(tail.turn + lean) * tail.length)
  }

  places.map(place => {
    turned = place.rotate(direction(@degrees)) / 100.0
    Point { x: 0.5 + turned.x, y: 0.5 + turned.y }
  })
}

// Returns an end of a model and of a fair copy: both plain, a flick in the copy, or a hook in both.
fn any_ends(edit rng: random.Rng, max_hook: F64) -> (Tail?, Tail?) {
  turn = either_side(edit rng) * between(edit rng, 90.0, 135.0)
  length = between(edit rng, 6.0, max_hook)
  match rng.below(4) {
    0 => (Tail { turn, length }, Tail { turn, length: length * between(edit rng, 0.8, 1.3) })
    1 => (none, Tail { turn, length: 1.6 })
    else => (none, none)
  }
}

// Returns a model of at least `min_length`, and a copy of it at another slant and size.
pub fn any_sweeps(edit rng: random.Rng, min_length: F64) -> (Sweep, Sweep) {
  degrees = between(edit rng, 0.0, 360.0)
  length = between(edit rng, min_length, 85.0)
  bow = if rng.below(2) == 0 { 0.0 } else { between(edit rng, -0.15, 0.15) * length }
  openings = any_ends(edit rng, 9.0)
  closings = any_ends(edit rng, min(16.0, length / 3.0))
  scale = between(edit rng, 0.85, 1.15)
  copied = Sweep {
    degrees: degrees + between(edit rng, -8.0, 8.0),
    length: length * scale,
    bow: bow * scale,
    opening: openings.1,
    closing: closings.1,
  }

  (Sweep { degrees, length, bow, opening: openings.0, closing: closings.0 }, copied)
}

// A stroke of straight legs that meet at about right angles, and how it's drawn. It may end in a
// hook. `rounding` is how far inside one corner it passes, and `amount` is how far one leg strays.
pub data Bent {
  legs: List<Vec2<F64>>,
  hook: Vec2<F64>?,
  corner: Int = 1,
  rounding: F64 = 0.0,
  is_cut_straight: Bool = false,
  leg: Int = 0,
  stray: Stray = :arc,
  amount: F64 = 0.0,
}

// Returns a stroke with one or two corners, whose legs are from `shortest` to 60% long.
pub fn any_bent(edit rng: random.Rng, shortest: F64) -> Bent {
  var degrees = between(edit rng, 0.0, 360.0), legs = List<Vec2<F64>>()
  for _ in 0..rng.between(2, 3) {
    degrees += either_side(edit rng) * between(edit rng, 80.0, 100.0)
    legs.push(direction(degrees) * between(edit rng, shortest, 60.0))
  }

  degrees += either_side(edit rng) * between(edit rng, 100.0, 135.0)
  hook = direction(degrees) * between(edit rng, 7.0, 14.0)
  Bent {
    legs,
    hook: if rng.chance(0.4) { hook } else { none },
    corner: rng.between(1, legs.size - 1),
    is_cut_straight: rng.chance(0.5),
    leg: rng.below(legs.size),
  }
}

pub fn Bent.points(self) -> List<Point> {
  var places: List<Vec2<F64>> = [Vec2<F64>.zero()], from = Vec2<F64>.zero()
  for i, leg in @legs {
    aside = leg.normalize_or_zero().perpendicular() * if i == @leg { @amount } else { 0.0 }
    for step in 1..=120 {
      part = F64(step) / 120.0
      places.push(from + leg * part + aside * @stray.at(part))
    }

    from += leg
  }

  if @rounding > 0.0 { places = @rounded(places) }
  if @hook is some(hook) { places.push(from + hook) }
  places
    .map(place => (place - from / 2.0) / 100.0)
    .map(at => Point { x: 0.5 + at.x, y: 0.5 + at.y })
}

// Puts a straight cut or a parabola in place of the corner.
fn Bent.rounded(self, places: [Vec2<F64>]) -> List<Vec2<F64>> {
  at = 120 * @corner
  back = -@legs[@corner - 1].normalize_or_zero()
  on = @legs[@corner].normalize_or_zero()
  reach = @rounding / (back + on).length() * if @is_cut_straight { 2.0 } else { 4.0 }
  bend = List.filled_by(21, i => {
    part = F64(i) / 20.0
    power = if @is_cut_straight { 1 } else { 2 }
    places[at] + (back * (1.0 - part).powi(power) + on * part.powi(power)) * reach
  })

  before = places[at - 120..at].filter(place => (place - places[at]).length() > reach)
  after = places[at..at + 120].filter(place => (place - places[at]).length() > reach)
  places[..at - 120] + before + bend + after + places[at + 120..]
}
