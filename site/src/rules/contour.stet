import json { Json }
import ./curve { Curve }
import ./point { Point }

// Every joint is one of these.
pub table Verdict | word: Str  | label: Str {
  smooth          | "Smooth"   | "Smooth"
  corner          | "Corner"   | "Intended corner"
  accident        | "Accident" | "Probable accident"
}

pub Verdict is Json

// A point on the outline, with the handles of the curves that come in to it and go out. Its number
// and its call are kept here, so they follow it when the direction is reversed. A call is the
// verdict that the designer has given a joint herself. SPEC.md and saved work say "override".
pub data Node { number: Int, at: Point, handle_in: Point, handle_out: Point, call: Verdict? = none }

pub Node is Json { call as "override" }

pub fn Node.reversed(self) -> Node {
  claim result.number == @number and result.call == @call and identical(result.at, @at)
  claim identical((result.handle_in, result.handle_out), (@handle_out, @handle_in))

  Node { ..self, handle_in: @handle_out, handle_out: @handle_in }
}

pub fn Node.curve_to(self, next: Node) -> Curve {
  Curve { start: @at, start_handle: @handle_out, end_handle: next.handle_in, end: next.at }
}

// Whether two nodes have the same point and handles, even if their contours run opposite ways.
pub fn coincide_either_way(a: Node, b: Node) -> Bool {
  // The nodes differ at most in their number, their call and their direction.
  spec relabeled = Node { ..b, number: a.number, call: a.call }
  claim result == (a == relabeled or a == relabeled.reversed())

  handles = (a.handle_in, a.handle_out)
  a.at == b.at
    and (handles == (b.handle_in, b.handle_out) or handles == (b.handle_out, b.handle_in))
}

// One unbroken run of curves, such as the outside of an o or the hole in it.
pub data Contour { nodes: List<Node>, is_closed: Bool }
  where nodes.size >= 1 and (is_closed or nodes.size >= 2)

pub Contour is Json

pub fn Contour.next(self, index: Int) -> Int {
  if index == @nodes.size - 1 { 0 } else { index + 1 }
}

pub fn Contour.previous(self, index: Int) -> Int {
  if index == 0 { @nodes.size - 1 } else { index - 1 }
}

// Two curves meet at every node, apart from the loose ends of an open contour.
pub fn Contour.is_joint(self, index: Int) -> Bool {
  spec is_loose_end = not @is_closed and (index == 0 or index == @nodes.size - 1)
  claim result == (@nodes.get(index) is not none and not is_loose_end)

  if @is_closed { 0 <= index < @nodes.size } else { 0 < index < @nodes.size - 1 }
}

// The curve from a node to the next one.
pub fn Contour.curve_after(self, index: Int) -> Curve {
  @nodes[index].curve_to(@nodes[@next(index)])
}

// The curve from a node back to the previous one.
pub fn Contour.curve_before(self, index: Int) -> Curve { @curve_after(@previous(index)).reversed() }

pub fn Contour.curves(self) -> List<Curve> {
  List.filled_by(if @is_closed { @nodes.size } else { @nodes.size - 1 }, i => @curve_after(i))
}

// Where a node is once the contour is reversed. A closed contour keeps its starting point.
pub fn Contour.mirror(self, index: Int) -> Int {
  if not @is_closed {
    @nodes.size - 1 - index
  } else if index == 0 {
    0
  } else {
    @nodes.size - index
  }
}

// The same shape, drawn in the other direction.
pub fn Contour.reversed(self) -> Contour {
  claim result.is_closed == @is_closed and result.nodes.size == @nodes.size
  claim every i in 0..@nodes.size { identical(result.nodes[i], @nodes[@mirror(i)].reversed()) }

  Contour { ..self, nodes: List.filled_by(@nodes.size, i => @nodes[@mirror(i)].reversed()) }
}

// Whether two contours have the same points and handles, from the same start and in the same
// direction. Their numbers and their calls may differ.
pub fn coincide_in_order(a: Contour, b: Contour) -> Bool {
  a.is_closed == b.is_closed and a.nodes.size == b.nodes.size and every i, node in a.nodes {
    node.at == b.nodes[i].at
      and node.handle_in == b.nodes[i].handle_in
      and node.handle_out == b.nodes[i].handle_out
  }
}

// The contour as SVG path data, with nothing rounded away.
pub fn Contour.path_data(self) -> Text {
  var commands: List<Text> = ["M {@nodes[0].at.written()}"]
  for curve in @curves() {
    commands.push(
      if curve.start_handle == curve.start and curve.end_handle == curve.end {
        "L {curve.end.written()}"
      } else {
        "C {curve.points()[1..].map(it => it.written()).join("  ")}"
      }
    )
  }

  if @is_closed { commands.push("Z") }
  commands.join("\n")
}

// Some of an outline's contours, by their places in it.
pub fn contours_at(places: [Int], outline: [Contour]) -> List<Contour> {
  places.map(c => outline[c])
}

// The outline, with the revised contours put in those places.
pub fn with_contours_at(places: [Int], revised: [Contour], outline: [Contour]) -> List<Contour> {
  proved require places.all_distinct(it => it) and revised.size == places.size
  claim result.size == outline.size
  claim every k, c in places { 0 <= c < outline.size and identical(result[c], revised[k]) }
  claim every c, contour in outline { places.has(c) or identical(result[c], contour) }

  var contours: List<Contour> = outline
  for k, c in places { contours[c] = revised[k] }
  contours
}
