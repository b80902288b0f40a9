// How tall a bend is drawn. A rounded corner can be fifty times as tight as the bowl beside it, so
// the scale is linear for gentle bends and logarithmic for tight ones.
import ../rules/point { to_units }
import ../rules/profile { Profile }

// A cusp is infinitely tight, so heights stop here.
const tallest = 5.0

// `highest` and `lowest` are the heights that the contour reaches, to the left and to the right.
pub data BendScale { typical: F64, highest: F64 = 0.0, lowest: F64 = 0.0 }

pub fn bend_scale(profile: Profile) -> BendScale {
  turning = max(profile.pieces.sum(it => it.turn().abs()), 1.0)
  var scale = BendScale { typical: 0.7 * turning / to_units(profile.length) }
  for piece in profile.pieces {
    for sample in piece.samples {
      scale.highest = max(scale.highest, scale.height(sample.bend))
      scale.lowest = min(scale.lowest, scale.height(sample.bend))
    }
  }

  scale
}

pub fn BendScale.height(self, bend: F64) -> F64 {
  (bend / @typical).asinh().clamp(-tallest, tallest)
}
