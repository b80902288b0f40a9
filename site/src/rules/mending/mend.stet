// Mends one accident by the small moves that a type designer would make. The rest of this folder
// builds on that: a Mend, then a MendedContour, then a MendedOutline, and then a mended paste.
import ../contour { Contour, Node }
import ../curve { Curve }
import ../joints { Joint, judge }
import ../meeting { Cause, without_tiny_handle }
import ../tolerances { Tolerances }

// One node takes the place of those at `first` and `last`. They're the ends of a stray point's
// line, in the contour's direction, and for any other mend they're both the joint.
pub data Mend { first: Int, last: Int, node: Node }

// It replaces one joint, or the two ends of one curve if at least one of them is a joint.
pub fn Mend.fits(self, contour: Contour) -> Bool {
  0 <= @first < contour.nodes.size
    and (contour.is_joint(@first) or contour.is_joint(@last))
    and (@last == @first
      or (@last == contour.next(@first) and (contour.is_closed or @last > @first)))
}

fn cause_at(contour: Contour, index: Int, tolerances: Tolerances) -> Cause {
  judge(contour, index, tolerances).cause
}

// A joint's mend, if it has one.
pub fn mend_of(contour: Contour, index: Int, tolerances: Tolerances) -> Mend? {
  require contour.is_joint(index)

  // Only an accident has one, and never a hairpin.
  spec cause = judge(contour, index, tolerances).cause
  claim if result is not none { cause.verdict == :accident and cause != :hairpin }

  // The lower number stays, with the designer's call on it. A joint that has one is never merged.
  claim if result is some(mend) {
    (from, to) = (contour.nodes[mend.first], contour.nodes[mend.last])
    mend.fits(contour)
      and (index == mend.first or index == mend.last)
      and (mend.first == mend.last or (cause == :stray and mend.node.call is none))
      and mend.node.number == min(from.number, to.number)
      and mend.node.call == from.call
      and mend.node.call == to.call
  }

  joint = judge(contour, index, tolerances)
  node = match joint.cause {
    :stray => return without_stray_line(contour, joint)
    :kink | :jump => try smoothed(contour, index, tolerances)
    :tiny_handle => pulled_in(contour, index)
    :flow | :corner | :hairpin => return none
  }

  Mend { first: index, last: index, node }
}

// The end with the lower number stays, and the other brings its outer handle along.
fn without_stray_line(contour: Contour, joint: Joint) -> Mend? {
  first = if joint.before.reach < joint.after.reach {
    contour.previous(joint.index)
  } else {
    joint.index
  }

  last = contour.next(first)
  (from, to) = (contour.nodes[first], contour.nodes[last])
  if from.call is not none or to.call is not none { return none }

  node = if from.number < to.number {
    Node { ..from, handle_out: (from.at + (to.handle_out - to.at)).rounded() }
  } else {
    Node { ..to, handle_in: (to.at + (from.handle_in - from.at)).rounded() }
  }

  Mend { first, last, node }
}

fn pulled_in(contour: Contour, index: Int) -> Node {
  Node {
    ..contour.nodes[index],
    handle_in: without_tiny_handle(contour.curve_before(index)).start_handle,
    handle_out: without_tiny_handle(contour.curve_after(index)).start_handle,
  }
}

fn smoothed(original: Contour, index: Int, tolerances: Tolerances) -> Node? {
  var contour = copy original
  if cause_at(contour, index, tolerances) == :kink {
    contour.nodes[index] = tidy(lined_up(contour, index))
  }

  if cause_at(contour, index, tolerances) == :jump {
    contour.nodes[index] = tidy(try harmonized(contour, index))
  }

  if cause_at(contour, index, tolerances) == :flow { contour.nodes[index] } else { none }
}

fn tidy(node: Node) -> Node {
  Node {
    ..node,
    at: node.at.rounded(),
    handle_in: node.handle_in.rounded(),
    handle_out: node.handle_out.rounded(),
  }
}

// Swings the handles into line. Between two straight lines, it moves the point instead.
fn lined_up(contour: Contour, index: Int) -> Node {
  node = contour.nodes[index]
  (before, after) = (contour.curve_before(index), contour.curve_after(index))
  if before.is_straight() and after.is_straight() {
    at = before.end.toward(after.end, before.reach() / (before.reach() + after.reach()))
    return Node { ..node, at, handle_in: at, handle_out: at }
  }

  ahead = if firmness(before) > firmness(after) {
    before.departure() * -1.0
  } else if firmness(after) > firmness(before) {
    after.departure()
  } else {
    after.departure() - before.departure()
  }

  step = ahead / ahead.length()
  Node {
    ..node,
    handle_in: node.at - step * node.at.distance(node.handle_in),
    handle_out: node.at + step * node.at.distance(node.handle_out),
  }
}

// The firmer side keeps its direction. One with no handle to swing is firmest, and next is a handle
// that's exactly level or upright, since that's rarely by chance.
fn firmness(arm: Curve) -> Int {
  if arm.is_straight() or arm.start_handle == arm.start { return 2 }
  if arm.departure().x == 0.0 or arm.departure().y == 0.0 { 1 } else { 0 }
}

// Slides the point between its handles to where both sides bend equally. Each side's curvature is
// in proportion to its far handle's offset from that line, over the square of its near handle.
fn harmonized(contour: Contour, index: Int) -> Node? {
  node = contour.nodes[index]
  ahead = node.handle_out - node.handle_in
  before = ahead.leftward(contour.curve_before(index).end_handle - node.at).abs().sqrt()
  after = ahead.leftward(contour.curve_after(index).end_handle - node.at).abs().sqrt()
  if min(before, after) * 10.0 <= max(before, after) { return none }
  Node { ..node, at: node.handle_in.toward(node.handle_out, before / (before + after)) }
}

// The mended node goes at the earlier of the two places, so a contour never loses its start.
pub fn Mend.index(self) -> Int { min(@first, @last) }

// The place that's lost, if two nodes are merged.
pub fn Mend.removed(self) -> Int? {
  if @first == @last { none } else { max(@first, @last) }
}

pub fn with_mend(contour: Contour, mend: Mend) -> Contour {
  require mend.fits(contour)
  claim result.is_closed == contour.is_closed
  claim result.nodes.size == contour.nodes.size - Int(mend.first != mend.last)
  claim every i, was in contour.nodes {
    is_replaced = i == mend.first or i == mend.last
    identical(result.nodes[mend.new_index(i)], if is_replaced { mend.node } else { was })
  }

  var nodes = copy contour.nodes
  nodes[mend.index()] = mend.node
  if mend.removed() is some(index) { _ = nodes.remove(index) }
  Contour { ..contour, nodes }
}

// Where a node is once the mend is made.
pub fn Mend.new_index(self, index: Int) -> Int {
  removed = @removed() else return index
  if index == removed { @index() } else if index > removed { index - 1 } else { index }
}

// A mend leaves every other point as it was, with its number and its call. The joint keeps its
// own call, and one that has a call is never merged.
pub proof fn mending_keeps_calls(contour: Contour, index: Int, tolerances: Tolerances) {
  require contour.is_joint(index)

  claim if mend_of(contour, index, tolerances) returns some(mend) {
    after = with_mend(contour, mend)
    every i, was in contour.nodes {
      now = after.nodes[mend.new_index(i)]
      now.call == was.call
        and (now.number == was.number or was.call is none)
        and (i == mend.first or i == mend.last or identical(now, was))
    }
  }
}
