// Gives each joint its one classification.
import ./contour { Contour, Node, Verdict }
import ./curve { Curve }
import ./meeting {
  Arm, Cause, arm_of, break_between, diagnose, order_makes_no_difference, pulled_in_arm_of,
}
import ./point { Point, to_length }
import ./tolerances { Tolerances }

// `index` is the node's place in its contour, and `cause` is what the geometry says, whatever call
// the joint has. `pulled_in_angle` is the break that it would have without its tiny handles.
pub data Joint {
  index: Int,
  number: Int,
  before: Arm,
  after: Arm,
  pulled_in_angle: Int,
  cause: Cause,
  verdict: Verdict,
}

pub fn Joint.angle(self) -> Int { break_between(@before, @after) }

pub fn judge(contour: Contour, index: Int, tolerances: Tolerances) -> Joint {
  node = contour.nodes[index]
  (back, ahead) = (contour.curve_before(index), contour.curve_after(index))
  (before, after) = (arm_of(back), arm_of(ahead))
  (pulled_before, pulled_after) = (pulled_in_arm_of(back), pulled_in_arm_of(ahead))
  drawn = diagnose(before, after, contour.is_closed, tolerances)
  pulled_in = diagnose(pulled_before, pulled_after, contour.is_closed, tolerances)
  cause = if drawn.verdict != :accident and pulled_in.verdict != drawn.verdict {
    Cause.tiny_handle
  } else {
    drawn
  }

  Joint {
    index,
    number: node.number,
    before,
    after,
    pulled_in_angle: break_between(pulled_before, pulled_after),
    cause,
    verdict: node.call else cause.verdict,
  }
}

// A joint's number is its node's, and its two sides run from there to the nodes beside it.
spec fn is_measured_at_its_node(joint: Joint, nodes: [Node]) -> Bool {
  require 0 <= joint.index < nodes.size

  node = nodes[joint.index]
  previous = nodes[(joint.index - 1).floor_mod(nodes.size)]
  next = nodes[(joint.index + 1).floor_mod(nodes.size)]
  joint.number == node.number
    and joint.before == side(node.at, node.handle_in, previous.handle_out, previous.at)
    and joint.after == side(node.at, node.handle_out, next.handle_in, next.at)
}

spec fn side(start: Point, start_handle: Point, end_handle: Point, end: Point) -> Arm {
  arm_of(Curve { start, start_handle, end_handle, end })
}

// A side as it looks, which is without its handle if that's under 1/100 of its length.
spec fn seen(curve: Curve) -> Arm {
  is_tiny = to_length(curve.start.distance(curve.start_handle)) * 100 < arm_of(curve).reach
  arm_of(if is_tiny { Curve { ..curve, start_handle: curve.start } } else { curve })
}

pub fn classify(contour: Contour, tolerances: Tolerances) -> List<Joint> {
  // Every joint is listed exactly once, and nothing else is.
  claim every i in 0..contour.nodes.size {
    result.count(joint => joint.index == i) == (if contour.is_joint(i) { 1 } else { 0 })
  }

  claim every joint in result { contour.is_joint(joint.index) }
  claim result.size == (if contour.is_closed { contour.nodes.size } else { contour.nodes.size - 2 })

  // Each is judged by the two curves that really meet there.
  claim every joint in result { is_measured_at_its_node(joint, contour.nodes) }

  // It's a tiny handle just if it would pass, but not in the same way once those are pulled in.
  claim every joint in result {
    (before, after) = (contour.curve_before(joint.index), contour.curve_after(joint.index))
    drawn = diagnose(joint.before, joint.after, contour.is_closed, tolerances)
    pulled_in = diagnose(seen(before), seen(after), contour.is_closed, tolerances)
    match (drawn.verdict, pulled_in.verdict) {
      (:accident, _) | (:smooth, :smooth) | (:corner, :corner) => joint.cause == drawn
      else => joint.cause == :tiny_handle
    }
  }

  // The designer's call always wins. Where there's none, the geometry decides.
  claim every joint in result {
    match contour.nodes[joint.index].call {
      some(chosen) => joint.verdict == chosen
      none => joint.verdict == joint.cause.verdict
    }
  }

  // Left to itself, the page never passes a visible break as smooth, or a slight one as a corner.
  claim every joint in result {
    if contour.nodes[joint.index].call is none {
      (joint.verdict != :smooth or joint.angle() < tolerances.kink_from)
        and (joint.verdict != :corner or joint.angle() >= tolerances.corner_from)
    }
  }

  // That goes for the break that's seen past any tiny handles, too.
  claim every joint in result {
    (before, after) = (contour.curve_before(joint.index), contour.curve_after(joint.index))
    angle = break_between(seen(before), seen(after))
    if contour.nodes[joint.index].call is none {
      (joint.verdict != :smooth or angle < tolerances.kink_from)
        and (joint.verdict != :corner or angle >= tolerances.corner_from)
    }
  }

  // Nor does it pass a closed contour that doubles back, with its tiny handles or without them.
  claim every joint in result {
    (before, after) = (contour.curve_before(joint.index), contour.curve_after(joint.index))
    angle = max(joint.angle(), break_between(seen(before), seen(after)))
    if contour.is_closed and contour.nodes[joint.index].call is none and angle >= 175_000 {
      joint.verdict == :accident
    }
  }

  // The list holds just what `judge` says, which the proof about reversing relies on.
  claim every joint in result { joint == judge(contour, joint.index, tolerances) }
  claim every i in 0..contour.nodes.size {
    if contour.is_joint(i) { result.has(judge(contour, i, tolerances)) }
  }

  var joints = List<Joint>()
  for index in 0..contour.nodes.size {
    invariant every i in 0..contour.nodes.size {
      joints.count(joint => joint.index == i)
        == (if i < index and contour.is_joint(i) { 1 } else { 0 })
    }

    invariant joints.size
      == (if contour.is_closed { index } else { max(min(index, contour.nodes.size - 1) - 1, 0) })

    if contour.is_joint(index) { joints.push(judge(contour, index, tolerances)) }
  }

  joints
}

// The indexes of the joints that no flat spot or rounded corner runs through. Those are the
// corners, and any accident that breaks as much as one.
pub fn sharp_joints(contour: Contour, tolerances: Tolerances) -> List<Int> {
  // The designer's call wins here too.
  claim every i, node in contour.nodes {
    if contour.is_joint(i) and node.call == Verdict.corner { result.has(i) }
  }

  claim every i in result {
    contour.is_joint(i) and contour.nodes[i].call != Verdict.smooth
  }

  sharp = classify(contour, tolerances).filter(joint => match joint.verdict {
    :smooth => false
    :corner => true
    :accident => joint.angle() >= tolerances.corner_from
  })

  sharp.map(it => it.index)
}

spec fn is_same_finding(a: Joint, b: Joint) -> Bool {
  a.number == b.number and a.verdict == b.verdict and a.cause == b.cause and a.angle() == b.angle()
}

// Reversing a contour changes no joint's classification, so it flags none and clears none.
pub proof fn reversing_changes_nothing(contour: Contour, tolerances: Tolerances) {
  spec forward = classify(contour, tolerances)
  spec backward = classify(contour.reversed(), tolerances)
  claim every a in forward {
    any b in backward { is_same_finding(a, b) }
  }

  claim every b in backward {
    any a in forward { is_same_finding(a, b) }
  }

  prove every a in forward {
    any b in backward { is_same_finding(a, b) }
  } by {
    joint_survives_reversing(contour, a.index, tolerances)
    prove backward.has(judge(contour.reversed(), contour.mirror(a.index), tolerances))
  }

  prove every b in backward {
    any a in forward { is_same_finding(a, b) }
  } by {
    // This is the same argument, from the other side.
    joint_survives_reversing(contour, contour.mirror(b.index), tolerances)
    prove forward.has(judge(contour, contour.mirror(b.index), tolerances))
  }
}

// The same two curves leave a joint afterward, with their places swapped.
proof fn joint_survives_reversing(contour: Contour, index: Int, tolerances: Tolerances) {
  require contour.is_joint(index)

  spec reversed = contour.reversed()
  spec mirror = contour.mirror(index)
  claim is_same_finding(judge(contour, index, tolerances), judge(reversed, mirror, tolerances))

  // The reversed contour really is the same curves, run the other way.
  prove identical(reversed.curve_before(mirror), contour.curve_after(index))
  prove identical(reversed.curve_after(mirror), contour.curve_before(index))
  order_makes_no_difference(
    arm_of(contour.curve_before(index)),
    arm_of(contour.curve_after(index)),
    contour.is_closed,
    tolerances,
  )
  order_makes_no_difference(
    pulled_in_arm_of(contour.curve_before(index)),
    pulled_in_arm_of(contour.curve_after(index)),
    contour.is_closed,
    tolerances,
  )
}
