// The designer's calls on joints.
import ./contour { Contour, Node, Verdict }
import ./curve { Curve }
import ./meeting { arm_of, break_between }

// Sets one joint's call, or with none hands it back to the geometry.
pub fn with_call(contour: Contour, number: Int, verdict: Verdict?) -> Contour {
  claim result.is_closed == contour.is_closed and result.nodes.size == contour.nodes.size
  claim every i, node in contour.nodes {
    identical(
      result.nodes[i],
      if node.number == number { Node { ..node, call: verdict } } else { node },
    )
  }

  nodes = contour.nodes.map(node => if node.number == number {
    Node { ..node, call: verdict }
  } else {
    node
  })

  Contour { ..contour, nodes }
}

// How far a paste may change a joint's break and keep the call on it, in thousandths of a degree.
const most_change = 100

// A joint, by its place in an outline, with the two curves that leave it and the break between
// them.
data Site { contour: Int, index: Int, node: Node, before: Curve, after: Curve, angle: Int }

spec fn break_at(contour: Contour, index: Int) -> Int {
  require contour.is_joint(index)

  break_between(arm_of(contour.curve_before(index)), arm_of(contour.curve_after(index)))
}

spec fn is_in(site: Site, contours: [Contour]) -> Bool {
  0 <= site.contour < contours.size
    and contours[site.contour].is_joint(site.index)
    and identical(site.node, contours[site.contour].nodes[site.index])
    and site.angle == break_at(contours[site.contour], site.index)
}

spec fn is_listed(contour: Int, index: Int, sites: [Site]) -> Bool {
  any site in sites { site.contour == contour and site.index == index }
}

fn sites_of(contours: [Contour]) -> List<Site> {
  claim every site in result { is_in(site, contours) }
  claim result.all_distinct(it => (it.contour, it.index))
  claim every c, contour in contours {
    every i in 0..contour.nodes.size {
      if contour.is_joint(i) { is_listed(c, i, result) }
    }
  }

  var sites = List<Site>()
  for place, contour in contours {
    for index, node in contour.nodes {
      invariant every site in sites {
        site.contour < place or (site.contour == place and site.index < index)
      }

      if not contour.is_joint(index) { continue }
      (before, after) = (contour.curve_before(index), contour.curve_after(index))
      angle = break_between(arm_of(before), arm_of(after))
      sites.push(Site { contour: place, index, node, before, after, angle })
    }
  }

  sites
}

// Whether an outline has a joint with this node's point and handles, and with this call.
pub spec fn has_joint_like(contours: [Contour], node: Node, call: Verdict?) -> Bool {
  any contour in contours {
    any i, other in contour.nodes {
      contour.is_joint(i) and coincide_either_way(other, node) and other.call == call
    }
  }
}

// Whether it has one that also breaks within 0.1° of this angle.
spec fn has_same_joint(contours: [Contour], node: Node, angle: Int, call: Verdict?) -> Bool {
  any contour in contours {
    any i, other in contour.nodes {
      contour.is_joint(i)
        and coincide_either_way(other, node)
        and (break_at(contour, i) - angle).abs() <= 100
        and other.call == call
    }
  }
}

// Whether each joint that has this node's point and handles breaks within 0.1° of this angle.
spec fn breaks_alike(contours: [Contour], node: Node, angle: Int) -> Bool {
  every contour in contours {
    every i, other in contour.nodes {
      if contour.is_joint(i) and coincide_either_way(other, node) {
        (break_at(contour, i) - angle).abs() <= 100
      }
    }
  }
}

// Whether no other joint of an outline has the same point and handles as this one.
pub spec fn is_alone(contours: [Contour], place: Int, index: Int) -> Bool {
  require 0 <= place < contours.size, 0 <= index < contours[place].nodes.size

  every c, contour in contours {
    every i, other in contour.nodes {
      if contour.is_joint(i) and coincide_either_way(other, contours[place].nodes[index]) {
        c == place and i == index
      }
    }
  }
}

pub spec fn is_same_outline_but_for_calls(a: [Contour], b: [Contour]) -> Bool {
  a.size == b.size and every c, contour in a { is_same_contour_but_for_calls(contour, b[c]) }
}

pub spec fn is_same_contour_but_for_calls(a: Contour, b: Contour) -> Bool {
  a.is_closed == b.is_closed and a.nodes.size == b.nodes.size and every i, node in a.nodes {
    identical(b.nodes[i], Node { ..node, call: b.nodes[i].call })
  }
}

// When a revised outline is pasted over an earlier one, a joint keeps its call if its point and
// its handles haven't moved, and its break has hardly changed.
pub fn carry_calls_over(revised: [Contour], earlier: [Contour]) -> List<Contour> {
  claim is_same_outline_but_for_calls(revised, result)

  // No joint is given a call that the designer didn't make there, on a break within 0.1° of its
  // own.
  claim every c, contour in revised {
    every i, node in contour.nodes {
      now = result[c].nodes[i].call
      now == node.call
        or (contour.is_joint(i) and has_same_joint(earlier, node, break_at(contour, i), now))
    }
  }

  // A joint that had a call, and hasn't moved or changed its break, has the call that was
  // there.
  claim every c, contour in revised {
    every i, node in contour.nodes {
      every chosen: Verdict {
        if contour.is_joint(i)
            and is_alone(revised, c, i)
            and has_joint_like(earlier, node, chosen)
            and breaks_alike(earlier, node, break_at(contour, i)) {
          has_joint_like(earlier, node, result[c].nodes[i].call)
        }
      }
    }
  }

  (sites, all) = (sites_of(revised), sites_of(earlier))
  called = all.filter(it => it.node.call is not none)
  formers = all.filter(site => called.any(it => coincide_either_way(it.node, site.node)))
  pairs = pair_up(sites, formers)
  var contours: List<Contour> = revised
  for i, found in pairs {
    invariant is_same_outline_but_for_calls(revised, contours)
    invariant every c, contour in revised {
      every n, node in contour.nodes {
        now = contours[c].nodes[n].call
        now == node.call
          or (contour.is_joint(n) and has_same_joint(earlier, node, break_at(contour, n), now))
      }
    }

    invariant every k in 0..i {
      if pairs[k] is some(j) and is_same_break(formers[j], sites[k]) {
        contours[sites[k].contour].nodes[sites[k].index].call == formers[j].node.call
      }
    }

    former = found else continue
    if not is_same_break(formers[former], sites[i]) { continue }

    prove is_in(formers[former], earlier) and is_in(sites[i], revised)
    prove has_same_joint(earlier, sites[i].node, sites[i].angle, formers[former].node.call)
    contours[sites[i].contour].nodes[sites[i].index].call = formers[former].node.call
  }

  // A site that's alone has no rival for the former joint in its place, so it was paired.
  prove every k, site in sites {
    every chosen: Verdict {
      if is_alone(revised, site.contour, site.index)
          and has_joint_like(earlier, site.node, chosen)
          and breaks_alike(earlier, site.node, site.angle) {
        has_joint_like(earlier, site.node, contours[site.contour].nodes[site.index].call)
      }
    }
  } by {
    prove any other in all {
      coincide_either_way(other.node, site.node) and other.node.call == chosen
    }

    prove any other in called { coincide_either_way(other.node, site.node) }
    prove any other in formers { coincide_either_way(other.node, site.node) }
    prove every m, other in sites {
      if coincide_either_way(other.node, site.node) { m == k }
    }

    prove every m, found in pairs {
      if found is some(j) and coincide_either_way(formers[j].node, site.node) { m == k }
    } by {
      prove coincide_either_way(sites[m].node, site.node)
    }

    if formers.find_where(it => coincide_either_way(it.node, site.node)) is some(j) {
      prove pairs[k] is not none or pairs.has(j)
    }

    prove pairs[k] is not none
    if pairs[k] is some(j) {
      prove is_in(formers[j], earlier)
      prove is_same_break(formers[j], site)
      prove has_joint_like(earlier, site.node, formers[j].node.call)
    }
  }

  contours
}

// Mending a paste can put a joint back as it was in the earlier outline, and then it gets back the
// call that it had there, unless that has gone to another joint in the same place. One that has
// a call already keeps it.
pub fn regain_calls(mended: [Contour], earlier: [Contour]) -> List<Contour> {
  claim is_same_outline_but_for_calls(mended, result)

  // No call is changed, and none is given that the designer didn't make there.
  claim every c, contour in mended {
    every i in 0..contour.nodes.size {
      is_kept_or_regained(contour, i, result[c].nodes[i].call, earlier)
    }
  }

  // A joint that's just as a called one was isn't left without a call.
  claim every c, contour in mended {
    every i in 0..contour.nodes.size {
      if is_owed_a_call(mended, c, i, earlier) { result[c].nodes[i].call is not none }
    }
  }

  inherited = carry_calls_over(mended, earlier)
  var contours: List<Contour> = mended
  for c, contour in mended {
    for i, node in contour.nodes {
      offered = inherited[c].nodes[i].call
      if node.call is not none or offered is none { continue }
      if calls_at(node, contours) < calls_at(node, earlier) { contours[c].nodes[i].call = offered }
    }
  }

  contours
}

// Whether a call is the node's own, or it had none and this was on the same joint before.
pub spec fn is_kept_or_regained(
  contour: Contour,
  index: Int,
  now: Verdict?,
  earlier: [Contour],
) -> Bool {
  require 0 <= index < contour.nodes.size

  node = contour.nodes[index]
  now == node.call
    or (node.call is none
      and contour.is_joint(index)
      and has_same_joint(earlier, node, break_at(contour, index), now))
}

// Whether a joint has no twin, and each earlier one in its place had a call and much the same
// break.
pub spec fn is_owed_a_call(
  contours: [Contour],
  place: Int,
  index: Int,
  earlier: [Contour],
) -> Bool {
  require 0 <= place < contours.size, 0 <= index < contours[place].nodes.size

  node = contours[place].nodes[index]
  contours[place].is_joint(index)
    and is_alone(contours, place, index)
    and breaks_alike(earlier, node, break_at(contours[place], index))
    and not has_joint_like(earlier, node, none)
    and any chosen: Verdict { has_joint_like(earlier, node, chosen) }
}

// How many joints with this node's point and handles have a call.
fn calls_at(node: Node, contours: [Contour]) -> Int {
  claim result >= 0
  claim (result > 0) == any contour in contours {
    any i, other in contour.nodes {
      contour.is_joint(i) and other.call is not none and coincide_either_way(other, node)
    }
  }

  var count = 0
  for contour in contours {
    for i, other in contour.nodes {
      if contour.is_joint(i) and other.call is not none and coincide_either_way(other, node) {
        count += 1
      }
    }
  }

  count
}

// Which of `formers` each site used to be, if any. Joints that lie on top of each other are told
// apart by how many of their curves are unchanged, then by their breaks, and failing that, are
// matched in order.
fn pair_up(sites: [Site], formers: [Site]) -> List<Int?> {
  claim result.size == sites.size
  claim every i, found in result {
    if found is some(j) {
      0 <= j < formers.size and coincide_either_way(formers[j].node, sites[i].node)
    }
  }

  // None is handed on twice, and none is left over that a site could have had.
  claim every i in 0..result.size {
    every k in 0..i { result[i] is none or result[i] != result[k] }
  }

  claim every i, site in sites {
    every j, former in formers {
      if result[i] is none and coincide_either_way(former.node, site.node) { result.has(j) }
    }
  }

  var pairs: List<Int?> = List.filled(sites.size, none), is_taken = List.filled(formers.size, false)
  for allowed in 0..=most_difference {
    invariant keeps_track(is_taken, pairs)

    for i, site in sites {
      invariant allowed < most_difference or every k in 0..i {
        pairs[k] is not none or has_no_match(sites[k], formers, is_taken)
      }

      if pairs[i] is none and first_match(site, formers, is_taken, allowed) is some(j) {
        (pairs[i], is_taken[j]) = (j, true)
      }
    }
  }

  pairs
}

// A former joint is taken just if it's paired with a site, and then with only one.
spec fn keeps_track(is_taken: [Bool], pairs: [Int?]) -> Bool {
  (every found in pairs {
    if found is some(j) { 0 <= j < is_taken.size and is_taken[j] }
  })
    and (every j in 0..is_taken.size {
      if is_taken[j] { pairs.has(j) }
    })
    and every i in 0..pairs.size {
      every k in 0..i { pairs[i] is none or pairs[i] != pairs[k] }
    }
}

spec fn has_no_match(site: Site, formers: [Site], is_taken: [Bool]) -> Bool {
  every j, former in formers {
    is_taken.get(j) == true or not coincide_either_way(former.node, site.node)
  }
}

fn first_match(site: Site, formers: [Site], is_taken: [Bool], allowed: Int) -> Int? {
  require is_taken.size == formers.size
  claim if result is some(j) {
    0 <= j < formers.size and not is_taken[j] and coincide_either_way(formers[j].node, site.node)
  }

  claim if result is none and allowed >= most_difference { has_no_match(site, formers, is_taken) }

  for j, former in formers {
    if is_taken[j] or not coincide_either_way(former.node, site.node) { continue }
    if difference(former, site) <= allowed { return j }
  }

  none
}

const most_difference = 5

// A changed curve counts for more than a changed break, so that a joint whose break has changed is
// still known for itself, and its call can't pass to another.
fn difference(a: Site, b: Site) -> Int { 2 * curves_changed(a, b) + Int(not is_same_break(a, b)) }

fn is_same_break(a: Site, b: Site) -> Bool { (a.angle - b.angle).abs() <= most_change }

fn curves_changed(a: Site, b: Site) -> Int {
  min(
    Int(a.before != b.before) + Int(a.after != b.after),
    Int(a.before != b.after) + Int(a.after != b.before),
  )
}

fn coincide_either_way(a: Node, b: Node) -> Bool {
  // The nodes differ at most in their number, their call and their direction.
  spec relabeled = Node { ..b, number: a.number, call: a.call }
  claim result == (a == relabeled or a == relabeled.reversed())

  handles = (a.handle_in, a.handle_out)
  a.at == b.at
    and (handles == (b.handle_in, b.handle_out) or handles == (b.handle_out, b.handle_in))
}
