// Short ways to ask about a pen's points, for the other tests to share.

import ./curve { Curve, Point }

pub fn curve_of(points: [Point]) -> Curve { Curve.through(points) else panic("no points") }
