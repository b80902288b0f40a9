// Sets the designer's calls on a contour's joints.
import ../contour { Contour, Node, Verdict }

// Sets one joint's call, or with none hands it back to the geometry.
pub fn with_call(contour: Contour, number: Int, verdict: Verdict?) -> Contour {
  claim result.is_closed == contour.is_closed and result.nodes.size == contour.nodes.size
  claim every i, node in contour.nodes {
    identical(
      result.nodes[i],
      if node.number == number { Node { ..node, call: verdict } } else { node },
    )
  }

  nodes = contour.nodes.map(node => if node.number == number {
    Node { ..node, call: verdict }
  } else {
    node
  })

  Contour { ..contour, nodes }
}

// The contour with the other's calls, node for node.
pub fn with_calls_of(contour: Contour, other: Contour) -> Contour {
  require contour.nodes.size == other.nodes.size
  claim is_same_contour_but_for_calls(contour, result)
  claim every i, node in other.nodes { result.nodes[i].call == node.call }

  nodes = List.filled_by(contour.nodes.size, i => {
    Node { ..contour.nodes[i], call: other.nodes[i].call }
  })

  Contour { ..contour, nodes }
}

pub spec fn is_same_contour_but_for_calls(a: Contour, b: Contour) -> Bool {
  a.is_closed == b.is_closed and a.nodes.size == b.nodes.size and every i, node in a.nodes {
    identical(b.nodes[i], Node { ..node, call: b.nodes[i].call })
  }
}

pub spec fn is_same_outline_but_for_calls(a: [Contour], b: [Contour]) -> Bool {
  a.size == b.size and every c, contour in a { is_same_contour_but_for_calls(contour, b[c]) }
}
