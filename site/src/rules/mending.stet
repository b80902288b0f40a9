// Mends one accident by the small moves that a type designer would make.
import ./contour { Contour, Node }
import ./curve { Curve }
import ./joints { judge }
import ./meeting { Cause, without_tiny_handle }
import ./point { Point }
import ./tolerances { Tolerances }

fn cause_at(contour: Contour, index: Int, tolerances: Tolerances) -> Cause {
  judge(contour, index, tolerances).cause
}

// The joint's node once it's mended, or none if moving it and its handles isn't enough.
pub fn mended(original: Contour, index: Int, tolerances: Tolerances) -> Node? {
  require original.is_joint(index)

  // It's still the same joint, with the designer's call on it.
  claim if result is some(node) {
    node.number == original.nodes[index].number and node.override == original.nodes[index].override
  }

  match cause_at(original, index, tolerances) {
    :kink | :jump => smoothed(original, index, tolerances)
    :tiny_handle => pulled_in(original, index)
    :flow | :corner | :stray | :hairpin => none
  }
}

fn pulled_in(contour: Contour, index: Int) -> Node {
  Node {
    ..contour.nodes[index],
    handle_in: without_tiny_handle(contour.curve_before(index)).start_handle,
    handle_out: without_tiny_handle(contour.curve_after(index)).start_handle,
  }
}

fn smoothed(original: Contour, index: Int, tolerances: Tolerances) -> Node? {
  var contour = copy original
  if cause_at(contour, index, tolerances) == :kink {
    contour.nodes[index] = tidy(lined_up(contour, index))
  }

  if cause_at(contour, index, tolerances) == :jump {
    contour.nodes[index] = tidy(try harmonized(contour, index))
  }

  if cause_at(contour, index, tolerances) == :flow { contour.nodes[index] } else { none }
}

fn tidy(node: Node) -> Node {
  Node {
    ..node,
    at: node.at.rounded(),
    handle_in: node.handle_in.rounded(),
    handle_out: node.handle_out.rounded(),
  }
}

// Swings the handles into line. Between two straight lines, it moves the point instead.
fn lined_up(contour: Contour, index: Int) -> Node {
  node = contour.nodes[index]
  (before, after) = (contour.curve_before(index), contour.curve_after(index))
  if before.is_straight() and after.is_straight() {
    at = before.end.toward(after.end, before.reach() / (before.reach() + after.reach()))
    return Node { ..node, at, handle_in: at, handle_out: at }
  }

  ahead = if firmness(before) > firmness(after) {
    before.departure() * -1.0
  } else if firmness(after) > firmness(before) {
    after.departure()
  } else {
    after.departure() - before.departure()
  }

  step = ahead / ahead.length()
  Node {
    ..node,
    handle_in: node.at - step * node.at.distance(node.handle_in),
    handle_out: node.at + step * node.at.distance(node.handle_out),
  }
}

// The firmer side keeps its direction. One with no handle to swing is firmest, and next is a handle
// that's exactly level or upright, since that's rarely by chance.
fn firmness(arm: Curve) -> Int {
  if arm.is_straight() or arm.start_handle == arm.start { return 2 }
  if arm.departure().x == 0.0 or arm.departure().y == 0.0 { 1 } else { 0 }
}

// Slides the point between its handles to where both sides bend equally. Each side's curvature is
// in proportion to its far handle's offset from that line, over the square of its near handle.
fn harmonized(contour: Contour, index: Int) -> Node? {
  node = contour.nodes[index]
  ahead = node.handle_out - node.handle_in
  before = ahead.leftward(contour.curve_before(index).end_handle - node.at).abs().sqrt()
  after = ahead.leftward(contour.curve_after(index).end_handle - node.at).abs().sqrt()
  if min(before, after) * 10.0 <= max(before, after) { return none }
  Node { ..node, at: node.handle_in.toward(node.handle_out, before / (before + after)) }
}

// Puts a node in place of the one that has its number.
pub fn with_node(contour: Contour, node: Node) -> Contour {
  claim result.is_closed == contour.is_closed and result.nodes.size == contour.nodes.size
  claim every i, other in contour.nodes {
    identical(result.nodes[i], if other.number == node.number { node } else { other })
  }

  Contour {
    ..contour,
    nodes: contour.nodes.map(it => if it.number == node.number { node } else { it }),
  }
}

// A mend leaves every joint's number and override as they were, and moves no other point. It may
// have been worked out on the reversed contour, and turned back.
pub proof fn mending_keeps_overrides(
  contour: Contour,
  index: Int,
  tolerances: Tolerances,
  is_reversed: Bool,
) {
  require contour.is_joint(index), contour.nodes.all_distinct(it => it.number)

  spec shown = if is_reversed { contour.reversed() } else { contour }
  spec place = if is_reversed { contour.mirror(index) } else { index }
  claim if mended(shown, place, tolerances) returns some(node) {
    after = with_node(contour, if is_reversed { node.reversed() } else { node })
    every i, was in contour.nodes {
      after.nodes[i].number == was.number
        and after.nodes[i].override == was.override
        and (i == index or identical(after.nodes[i], was))
    }
  }
}
