// The designer's own decisions about joints.
import ./contour { Contour, Node, Verdict }

// Sets one joint's override, or with none hands it back to the geometry.
pub fn with_override(contour: Contour, number: Int, verdict: Verdict?) -> Contour {
  claim result.is_closed == contour.is_closed and result.nodes.size == contour.nodes.size
  claim every i, node in contour.nodes {
    identical(
      result.nodes[i],
      if node.number == number { Node { ..node, override: verdict } } else { node },
    )
  }

  nodes = contour.nodes.map(node => if node.number == number {
    Node { ..node, override: verdict }
  } else {
    node
  })

  Contour { ..contour, nodes }
}

// When a revised outline is pasted over an earlier one, a joint keeps its override if its point and
// its handles haven't moved. Joints that lie on top of each other are matched in order.
pub fn inherit_overrides(take contours: List<Contour>, earlier: [Contour]) -> List<Contour> {
  nodes = earlier.flat_map(it => it.nodes)
  decided = nodes.filter(it => it.override is not none)
  var unmatched = nodes.filter(node => decided.any(it => is_same_point(it, node)))
  for edit contour in contours {
    for edit node in contour.nodes {
      found = unmatched.find_where(it => is_same_point(it, node)) else continue
      node.override = unmatched.remove(found).override
    }
  }

  contours
}

fn is_same_point(a: Node, b: Node) -> Bool {
  handles = (a.handle_in, a.handle_out)
  a.at == b.at
    and (handles == (b.handle_in, b.handle_out) or handles == (b.handle_out, b.handle_in))
}
