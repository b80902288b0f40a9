// Carries the designer's calls over from an earlier outline to one that's pasted in its place.
import ../contour { Contour, Node, Verdict, coincide_either_way }
import ./pairing { break_at, is_in, is_same_break, pair_up, sites_of }
import ./setting { is_same_outline_but_for_calls }

// When a revised outline is pasted over an earlier one, a joint keeps its call if its point and
// its handles haven't moved, and its break has hardly changed.
pub fn carry_calls_over(revised: [Contour], earlier: [Contour]) -> List<Contour> {
  claim is_same_outline_but_for_calls(revised, result)

  // No joint is given a call that the designer didn't make there, on a break within 0.1° of its
  // own.
  claim every c, contour in revised {
    every i, node in contour.nodes {
      now = result[c].nodes[i].call
      now == node.call
        or (contour.is_joint(i) and has_same_joint(earlier, node, break_at(contour, i), now))
    }
  }

  // A joint that had a call, and hasn't moved or changed its break, has the call that was there.
  claim every c, contour in revised {
    every i, node in contour.nodes {
      every chosen: Verdict {
        if contour.is_joint(i)
            and is_alone(revised, c, i)
            and has_joint_like(earlier, node, chosen)
            and breaks_alike(earlier, node, break_at(contour, i)) {
          has_joint_like(earlier, node, result[c].nodes[i].call)
        }
      }
    }
  }

  (sites, all) = (sites_of(revised), sites_of(earlier))
  called = all.filter(it => it.node.call is not none)
  formers = all.filter(site => called.any(it => coincide_either_way(it.node, site.node)))
  pairs = pair_up(sites, formers)
  var contours: List<Contour> = revised
  for i, found in pairs {
    invariant every c, contour in revised {
      every n, node in contour.nodes {
        now = contours[c].nodes[n].call
        now == node.call
          or (contour.is_joint(n) and has_same_joint(earlier, node, break_at(contour, n), now))
      }
    }

    invariant every k in 0..i {
      if pairs[k] is some(j) and is_same_break(formers[j], sites[k]) {
        contours[sites[k].contour].nodes[sites[k].index].call == formers[j].node.call
      }
    }

    former = found else continue
    if not is_same_break(formers[former], sites[i]) { continue }

    prove is_in(formers[former], earlier) and is_in(sites[i], revised)
    prove has_same_joint(earlier, sites[i].node, sites[i].angle, formers[former].node.call)
    contours[sites[i].contour].nodes[sites[i].index].call = formers[former].node.call
  }

  // A site that's alone has no rival for the former joint in its place, so it was paired.
  prove every k, site in sites {
    every chosen: Verdict {
      if is_alone(revised, site.contour, site.index)
          and has_joint_like(earlier, site.node, chosen)
          and breaks_alike(earlier, site.node, site.angle) {
        has_joint_like(earlier, site.node, contours[site.contour].nodes[site.index].call)
      }
    }
  } by {
    prove any other in all {
      coincide_either_way(other.node, site.node) and other.node.call == chosen
    }

    prove every m, other in sites {
      if coincide_either_way(other.node, site.node) { m == k }
    }

    prove every m, found in pairs {
      if found is some(j) and coincide_either_way(formers[j].node, site.node) { m == k }
    }

    if formers.find_where(it => coincide_either_way(it.node, site.node)) is some(j) {
      prove pairs[k] is not none or pairs.has(j)
    }

    // No other site took that former joint, so this one has a pair.
    prove pairs[k] is not none
    if pairs[k] is some(j) {
      prove is_in(formers[j], earlier)
      prove is_same_break(formers[j], site)
    }
  }

  contours
}

// Whether an outline has a joint with this node's point and handles, and with this call.
pub spec fn has_joint_like(contours: [Contour], node: Node, call: Verdict?) -> Bool {
  any contour in contours {
    any i, other in contour.nodes {
      contour.is_joint(i) and coincide_either_way(other, node) and other.call == call
    }
  }
}

// Whether it has one that also breaks within 0.1° of this angle.
pub spec fn has_same_joint(contours: [Contour], node: Node, angle: Int, call: Verdict?) -> Bool {
  any contour in contours {
    any i, other in contour.nodes {
      contour.is_joint(i)
        and coincide_either_way(other, node)
        and (break_at(contour, i) - angle).abs() <= 100
        and other.call == call
    }
  }
}

// Whether each joint that has this node's point and handles breaks within 0.1° of this angle.
pub spec fn breaks_alike(contours: [Contour], node: Node, angle: Int) -> Bool {
  every contour in contours {
    every i, other in contour.nodes {
      if contour.is_joint(i) and coincide_either_way(other, node) {
        (break_at(contour, i) - angle).abs() <= 100
      }
    }
  }
}

// Whether no other joint of an outline has the same point and handles as this one.
pub spec fn is_alone(contours: [Contour], place: Int, index: Int) -> Bool {
  require 0 <= place < contours.size, 0 <= index < contours[place].nodes.size

  every c, contour in contours {
    every i, other in contour.nodes {
      if contour.is_joint(i) and coincide_either_way(other, contours[place].nodes[index]) {
        c == place and i == index
      }
    }
  }
}
