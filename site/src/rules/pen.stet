import ./contour { Contour, Node }
import ./curve { Curve }
import ./meeting { is_tiny_gap }
import ./point { Point, to_length }

// Strings curves together into contours, and numbers their nodes from 1.
pub type Pen {
  finished: List<Contour> = [],
  nodes: List<Node> = [],
  pub readonly node_count: Int = 0,
}
  claim numbers_of(@finished) + @nodes.map(it => it.number) == range_list(1, @node_count + 1)
  claim @node_count >= 0
  claim every contour in @finished { contour.is_closed or has_ends_apart(contour) }

// The number of each node of an outline, in order.
pub spec fn numbers_of(contours: [Contour]) -> List<Int> {
  contours.flat_map(contour => contour.nodes.map(it => it.number))
}

// Whether the gap between its ends is at least 1/300 as long as each curve beside it.
pub spec fn has_ends_apart(contour: Contour) -> Bool {
  (first, last) = (contour.curve_after(0), contour.curve_before(contour.nodes.size - 1))
  gap = to_length(last.start.distance(first.start))
  gap * 300 >= to_length(first.reach()) and gap * 300 >= to_length(last.reach())
}

pub fn Pen.new() -> Pen { Pen {} }

// A curve that doesn't start where the last one ended begins a new contour, unless the gap is tiny,
// when a line bridges it. One that goes nowhere is left out, since it has no direction to compare.
pub fn Pen.draw(edit self, exact: Curve) {
  curve = exact.moved(it => it.rounded())
  if curve.points().all(it => it == curve.start) { return }

  if @nodes.last()?.at != curve.start {
    if not ends_near(@nodes, curve) { @lift() }
    @add_node(curve.start, curve.start)
  }

  @nodes[@nodes.size - 1].handle_out = curve.start_handle
  @add_node(curve.end, curve.end_handle)
}

// Whether there's at most a tiny gap from the last curve through these nodes to another.
fn ends_near(nodes: [Node], next: Curve) -> Bool {
  [.., before, last] = nodes else return false
  is_tiny_gap(before.curve_to(last).reversed(), next)
}

fn Pen.add_node(edit self, at: Point, handle_in: Point) {
  @node_count += 1
  @nodes.push(Node { number: @node_count, at, handle_in, handle_out: at })
}

// Ends the contour that's being drawn. It's closed if it has come back to where it began, or so
// nearly that a line bridges the gap.
pub fn Pen.lift(edit self) {
  if @nodes.size < 2 { return }

  var nodes = replace(edit @nodes, [])
  is_home = nodes[nodes.size - 1].at == nodes[0].at
  is_closed = is_home or ends_near(nodes, nodes[0].curve_to(nodes[1]))
  if is_home {
    nodes[0].handle_in = nodes[nodes.size - 1].handle_in
    nodes.truncate(nodes.size - 1)
    @node_count -= 1
  }

  @finished.push(Contour { nodes, is_closed })
}

pub fn Pen.finish(take self) -> List<Contour> {
  claim every i, number in numbers_of(result) { number == i + 1 }
  claim every contour in result { contour.is_closed or has_ends_apart(contour) }

  @lift()
  @finished
}
