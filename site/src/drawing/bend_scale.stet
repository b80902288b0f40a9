// How tall a bend is drawn. A rounded corner can be fifty times as tight as the bowl beside it, so
// the scale is linear for gentle bends and logarithmic for tight ones.
import ../rules/point { to_units }
import ../rules/profile { Profile }

// A cusp is infinitely tight, so heights stop here.
const tallest = 5.0

// `highest` and `lowest` are the heights that the contour reaches, to the left and to the right.
pub data BendScale { typical: F64, highest: F64 = 0.0, lowest: F64 = 0.0 }

pub fn bend_scale(profile: Profile) -> BendScale {
  turning = max(profile.pieces.sum(it => it.turn().abs()), 1.0)
  var leftmost = 0.0, rightmost = 0.0
  for piece in profile.pieces {
    for sample in piece.samples {
      leftmost = max(leftmost, sample.bend)
      rightmost = min(rightmost, sample.bend)
    }
  }

  scale = BendScale { typical: 0.7 * turning / to_units(profile.length) }
  BendScale { ..scale, highest: scale.height(leftmost), lowest: scale.height(rightmost) }
}

pub fn BendScale.height(self, bend: F64) -> F64 {
  (bend / @typical).asinh().clamp(-tallest, tallest)
}
