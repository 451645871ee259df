// Short ways to ask about a pen's points, for the other tests to share.

import ./character { Character }
import ./curve { Curve, Point }
import ./fit { Fit, Quality }
import ./recognition { Match, recognize }

pub fn curve_of(points: [Point]) -> Curve { Curve.through(points) else panic("no points") }

pub fn quality_of(drawn: [Point], model: [Point]) -> Quality? {
  Fit.of(curve_of(drawn), curve_of(model))?.quality
}

pub fn recognized(character: Character, points: [Point]) -> Match? {
  recognize(curve_of(points), character.models)
}
