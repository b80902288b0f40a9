// Works out which joint of an earlier outline each joint of a revised one used to be.
import ../contour { Contour, Node, coincide_either_way }
import ../curve { Curve }
import ../meeting { arm_of, break_between }

// How far a paste may change a joint's break and keep the call on it, in thousandths of a degree.
const most_change = 100

// A joint, by its place in an outline, with the two curves that leave it and the break between
// them.
pub data Site { contour: Int, index: Int, node: Node, before: Curve, after: Curve, angle: Int }

pub spec fn break_at(contour: Contour, index: Int) -> Int {
  require contour.is_joint(index)

  break_between(arm_of(contour.curve_before(index)), arm_of(contour.curve_after(index)))
}

pub spec fn is_in(site: Site, contours: [Contour]) -> Bool {
  0 <= site.contour < contours.size
    and contours[site.contour].is_joint(site.index)
    and identical(site.node, contours[site.contour].nodes[site.index])
    and site.angle == break_at(contours[site.contour], site.index)
}

spec fn is_listed(contour: Int, index: Int, sites: [Site]) -> Bool {
  any site in sites { site.contour == contour and site.index == index }
}

pub fn sites_of(contours: [Contour]) -> List<Site> {
  claim every site in result { is_in(site, contours) }
  claim result.all_distinct(it => (it.contour, it.index))
  claim every c, contour in contours {
    every i in 0..contour.nodes.size {
      if contour.is_joint(i) { is_listed(c, i, result) }
    }
  }

  var sites = List<Site>()
  for place, contour in contours {
    for index, node in contour.nodes {
      invariant every site in sites {
        site.contour < place or (site.contour == place and site.index < index)
      }

      if not contour.is_joint(index) { continue }
      (before, after) = (contour.curve_before(index), contour.curve_after(index))
      angle = break_between(arm_of(before), arm_of(after))
      sites.push(Site { contour: place, index, node, before, after, angle })
    }
  }

  sites
}

// Which of `formers` each site used to be, if any. Joints that lie on top of each other are told
// apart by how many of their curves are unchanged, then by their breaks, and failing that, are
// matched in order.
pub fn pair_up(sites: [Site], formers: [Site]) -> List<Int?> {
  claim result.size == sites.size
  claim every i, found in result {
    if found is some(j) {
      0 <= j < formers.size and coincide_either_way(formers[j].node, sites[i].node)
    }
  }

  // None is handed on twice, and none is left over that a site could have had.
  claim every i in 0..result.size {
    every k in 0..i { result[i] is none or result[i] != result[k] }
  }

  claim every i, site in sites {
    every j, former in formers {
      if result[i] is none and coincide_either_way(former.node, site.node) { result.has(j) }
    }
  }

  // The closest matches are made first, and the last round takes any that's left.
  var pairs: List<Int?> = List.filled(sites.size, none), is_taken = List.filled(formers.size, false)
  for allowed in 0..=most_difference {
    invariant keeps_track(is_taken, pairs)

    for i, site in sites {
      invariant allowed < most_difference or every k in 0..i {
        pairs[k] is not none or has_no_match(sites[k], formers, is_taken)
      }

      if pairs[i] is none and first_match(site, formers, is_taken, allowed) is some(j) {
        (pairs[i], is_taken[j]) = (j, true)
      }
    }
  }

  pairs
}

// A former joint is taken just if it's paired with a site, and then with only one.
spec fn keeps_track(is_taken: [Bool], pairs: [Int?]) -> Bool {
  (every found in pairs {
    if found is some(j) { 0 <= j < is_taken.size and is_taken[j] }
  })
    and (every j in 0..is_taken.size {
      if is_taken[j] { pairs.has(j) }
    })
    and every i in 0..pairs.size {
      every k in 0..i { pairs[i] is none or pairs[i] != pairs[k] }
    }
}

spec fn has_no_match(site: Site, formers: [Site], is_taken: [Bool]) -> Bool {
  every j, former in formers {
    is_taken.get(j) == true or not coincide_either_way(former.node, site.node)
  }
}

fn first_match(site: Site, formers: [Site], is_taken: [Bool], allowed: Int) -> Int? {
  require is_taken.size == formers.size
  claim if result is some(j) {
    0 <= j < formers.size and not is_taken[j] and coincide_either_way(formers[j].node, site.node)
  }

  claim if result is none and allowed >= most_difference { has_no_match(site, formers, is_taken) }

  for j, former in formers {
    if is_taken[j] or not coincide_either_way(former.node, site.node) { continue }
    if difference(former, site) <= allowed { return j }
  }

  none
}

// A changed curve counts for more than a changed break, so that a joint whose break has changed is
// still known for itself, and its call can't pass to another.
const curve_weight = 2
const break_weight = 1

// At worst, both of a joint's curves have changed, and so has its break.
const most_difference = 2 * curve_weight + break_weight

fn difference(a: Site, b: Site) -> Int {
  curves_changed(a, b) * curve_weight + Int(not is_same_break(a, b)) * break_weight
}

pub fn is_same_break(a: Site, b: Site) -> Bool { (a.angle - b.angle).abs() <= most_change }

fn curves_changed(a: Site, b: Site) -> Int {
  min(
    Int(a.before != b.before) + Int(a.after != b.after),
    Int(a.before != b.after) + Int(a.after != b.before),
  )
}
