// Gives back the calls that were made on mended joints, once a paste has been mended again.
import ../contour { Contour, Node, Verdict, coincide_either_way }
import ./carrying { breaks_alike, carry_calls_over, has_joint_like, has_same_joint, is_alone }
import ./pairing { break_at }
import ./setting { is_same_outline_but_for_calls }

// Mending a paste can put a joint back as it was in the earlier outline, and then it gets back the
// call that it had there, unless that has gone to another joint in the same place. One that has
// a call already keeps it.
pub fn regain_calls(mended: [Contour], earlier: [Contour]) -> List<Contour> {
  claim is_same_outline_but_for_calls(mended, result)

  // No call is changed, and none is given that the designer didn't make there.
  claim every c, contour in mended {
    every i in 0..contour.nodes.size {
      is_kept_or_regained(contour, i, result[c].nodes[i].call, earlier)
    }
  }

  // A joint that's just as a called one was isn't left without a call.
  claim every c, contour in mended {
    every i in 0..contour.nodes.size {
      if is_owed_a_call(mended, c, i, earlier) { result[c].nodes[i].call is not none }
    }
  }

  inherited = carry_calls_over(mended, earlier)
  var contours: List<Contour> = mended
  for c, contour in mended {
    for i, node in contour.nodes {
      offered = inherited[c].nodes[i].call
      if node.call is not none or offered is none { continue }
      if calls_at(node, contours) < calls_at(node, earlier) { contours[c].nodes[i].call = offered }
    }
  }

  contours
}

// Whether a call is the node's own, or it had none and this was on the same joint before.
pub spec fn is_kept_or_regained(
  contour: Contour,
  index: Int,
  now: Verdict?,
  earlier: [Contour],
) -> Bool {
  require 0 <= index < contour.nodes.size

  node = contour.nodes[index]
  now == node.call
    or (node.call is none
      and contour.is_joint(index)
      and has_same_joint(earlier, node, break_at(contour, index), now))
}

// Whether a joint has no twin, and each earlier one in its place had a call and much the same
// break.
pub spec fn is_owed_a_call(
  contours: [Contour],
  place: Int,
  index: Int,
  earlier: [Contour],
) -> Bool {
  require 0 <= place < contours.size, 0 <= index < contours[place].nodes.size

  node = contours[place].nodes[index]
  contours[place].is_joint(index)
    and is_alone(contours, place, index)
    and breaks_alike(earlier, node, break_at(contours[place], index))
    and not has_joint_like(earlier, node, none)
    and any chosen: Verdict { has_joint_like(earlier, node, chosen) }
}

// How many joints with this node's point and handles have a call.
fn calls_at(node: Node, contours: [Contour]) -> Int {
  claim result >= 0
  claim (result > 0) == any contour in contours {
    any i, other in contour.nodes {
      contour.is_joint(i) and other.call is not none and coincide_either_way(other, node)
    }
  }

  var count = 0
  for contour in contours {
    for i, other in contour.nodes {
      if contour.is_joint(i) and other.call is not none and coincide_either_way(other, node) {
        count += 1
      }
    }
  }

  count
}
