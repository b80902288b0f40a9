// A curvature comb: a tooth stands on the outside of each bend, as tall as the graph is there.
import ../rules/point { point, step_at }
import ../rules/profile { Profile }
import ./bend_scale { bend_scale }
import ./camera { Camera, pair }

// Path data for the teeth on bends to each side, and for the line through their tips.
pub data Comb { left: Text = "", right: Text = "", tips: Text = "" }

// Teeth closer than this would run together.
const least_spacing = 3.5

// A tooth is `tooth` long for each unit of height. Curves wholly outside `reach` are left out.
pub fn comb_of(profile: Profile, camera: Camera, tooth: F64, reach: F64) -> Comb {
  scale = bend_scale(profile)
  var comb = Comb {}
  for piece in profile.pieces {
    curve = piece.curve.moved(it => camera.project(it))
    if curve.is_straight() or curve.start.length() - curve.reach() > reach { continue }

    count = (curve.reach() / least_spacing).to_int_clamped(4, 160)
    for i in 0..=count {
      pose = piece.pose(piece.first().distance + piece.length() * i / count)
      (root, ahead) = (camera.project(pose.at), step_at(pose.heading))
      tip = pair(root + point(-ahead.y, ahead.x) * (scale.height(pose.bend) * tooth))
      edit teeth = if pose.bend > 0.0 { comb.left } else { comb.right }
      teeth.add("M{pair(root)}L{tip}")
      comb.tips.add("{if i == 0 { "M" } else { "L" }}{tip}")
    }
  }

  comb
}
