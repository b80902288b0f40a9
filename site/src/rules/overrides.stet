// The designer's own decisions about joints.
import ./contour { Contour, Node, Verdict }

// Sets one joint's override, or with none hands it back to the geometry.
pub fn with_override(contour: Contour, number: Int, verdict: Verdict?) -> Contour {
  claim result.is_closed == contour.is_closed and result.nodes.size == contour.nodes.size
  claim every i, node in contour.nodes {
    identical(
      result.nodes[i],
      if node.number == number { Node { ..node, override: verdict } } else { node },
    )
  }

  nodes = contour.nodes.map(node => if node.number == number {
    Node { ..node, override: verdict }
  } else {
    node
  })

  Contour { ..contour, nodes }
}
