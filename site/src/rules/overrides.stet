// The designer's own decisions about joints.
import ./contour { Contour, Node, Verdict }
import ./curve { Curve }

// Sets one joint's override, or with none hands it back to the geometry.
pub fn with_override(contour: Contour, number: Int, verdict: Verdict?) -> Contour {
  claim result.is_closed == contour.is_closed and result.nodes.size == contour.nodes.size
  claim every i, node in contour.nodes {
    identical(
      result.nodes[i],
      if node.number == number { Node { ..node, override: verdict } } else { node },
    )
  }

  nodes = contour.nodes.map(node => if node.number == number {
    Node { ..node, override: verdict }
  } else {
    node
  })

  Contour { ..contour, nodes }
}

// A joint, by its place in an outline, with the two curves that leave it.
data Site { contour: Int, index: Int, node: Node, before: Curve, after: Curve }

fn sites_of(contours: [Contour]) -> List<Site> {
  var sites = List<Site>()
  for place, contour in contours {
    for index, node in contour.nodes {
      if not contour.is_joint(index) { continue }
      (before, after) = (contour.curve_before(index), contour.curve_after(index))
      sites.push(Site { contour: place, index, node, before, after })
    }
  }

  sites
}

// When a revised outline is pasted over an earlier one, a joint keeps its override if its point and
// its handles haven't moved.
pub fn inherit_overrides(take contours: List<Contour>, earlier: [Contour]) -> List<Contour> {
  (sites, all) = (sites_of(contours), sites_of(earlier))
  decided = all.filter(it => it.node.override is not none)
  formers = all.filter(site => decided.any(it => is_same_point(it.node, site.node)))
  for i, found in pair_up(sites, formers) {
    former = found else continue
    contours[sites[i].contour].nodes[sites[i].index].override = formers[former].node.override
  }

  contours
}

// Which of `formers` each site used to be, if any. Joints that lie on top of each other are told
// apart by how many of their curves are unchanged, and failing that, are matched in order.
fn pair_up(sites: [Site], formers: [Site]) -> List<Int?> {
  var pairs: List<Int?> = List.filled(sites.size, none), is_taken = List.filled(formers.size, false)
  for wanted in reverse 0..3 {
    for i, site in sites {
      if pairs[i] is not none { continue }
      for j, former in formers {
        if is_taken[j] or not is_same_point(former.node, site.node) { continue }
        if curves_in_common(former, site) < wanted { continue }
        (pairs[i], is_taken[j]) = (j, true)
        break
      }
    }
  }

  pairs
}

fn curves_in_common(a: Site, b: Site) -> Int {
  max(
    Int(a.before == b.before) + Int(a.after == b.after),
    Int(a.before == b.after) + Int(a.after == b.before),
  )
}

fn is_same_point(a: Node, b: Node) -> Bool {
  handles = (a.handle_in, a.handle_out)
  a.at == b.at
    and (handles == (b.handle_in, b.handle_out) or handles == (b.handle_out, b.handle_in))
}
