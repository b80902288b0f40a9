// Groups rounded corners whose radii nearly agree.
import ./point { Length }
import ./roundings { Rounding }

// Radii within a hundredth of each other are the same, as far as an export's rounding can tell.
const same_percent = 1

fn is_within(a: Length, b: Length, percent: Int) -> Bool {
  max(a, b) * 100 <= min(a, b) * (100 + percent)
}

// The larger radius is at most this many percent more than the smaller.
pub spec fn agree(a: Int, b: Int, percent: Int) -> Bool {
  (a - b).abs() * 100 <= min(a, b) * percent
}

// A corner, and which family it's in. Families count from 0, starting with the tightest.
pub data Member { rounding: Rounding, family: Int }

// The corners from tightest to widest. A family ends only at a gap of more than `percent`.
pub fn assign_families(roundings: [Rounding], percent: u8) -> List<Member> {
  // Every corner is in exactly one family.
  claim is_permutation(result.map(it => it.rounding), roundings)

  // Each one stays with the next just when their radii nearly agree.
  claim every i in 1..result.size {
    (a, b) = (result[i - 1], result[i])
    is_near = b.rounding.radius * 100 <= a.rounding.radius * (100 + Int(percent))
    a.rounding.radius <= b.rounding.radius and b.family == a.family + (if is_near { 0 } else { 1 })
  }

  claim if result.first() is some(first) { first.family == 0 }
  claim every j in 0..result.size {
    every i in 0..j {
      result[i].family <= result[j].family
        and result[i].rounding.radius <= result[j].rounding.radius
    }
  }

  // So a near miss is never hidden by putting the two corners in different families.
  claim every j in 0..result.size {
    every i in 0..j {
      if is_within(result[i].rounding.radius, result[j].rounding.radius, percent) {
        result[i].family == result[j].family
      }
    }
  }

  sorted = roundings.sorted_by(it => it.radius)
  var members = List<Member>(), family = 0
  for i, rounding in sorted {
    invariant members.size == i and (if i > 0 { members[i - 1].family == family })
    invariant every k in 0..i { members[k].rounding == sorted[k] }

    prove every k in 0..i {
      if is_within(sorted[k].radius, rounding.radius, percent) {
        is_within(sorted[k].radius, sorted[i - 1].radius, percent)
          and is_within(sorted[i - 1].radius, rounding.radius, percent)
      }
    } by {
      between_is_within(sorted[k].radius, sorted[i - 1].radius, rounding.radius, percent)
    }

    if i > 0 and not is_within(sorted[i - 1].radius, rounding.radius, percent) { family += 1 }
    members.push(Member { rounding, family })
  }

  members
}

// A radius that lies between two that nearly agree is near to both of them.
proof fn between_is_within(low: Length, middle: Length, high: Length, percent: u8) {
  require low <= middle <= high
  claim if is_within(low, high, percent) {
    is_within(low, middle, percent) and is_within(middle, high, percent)
  }
}

// `usual` is the radius that most of its corners have.
pub data Family { usual: Length, roundings: List<Rounding> }

pub fn Family.is_odd(self, rounding: Rounding) -> Bool {
  claim result == not agree(rounding.radius, @usual, 1)

  not is_within(rounding.radius, @usual, same_percent)
}

pub fn families_of(roundings: [Rounding], percent: u8) -> List<Family> {
  // Every corner is listed in exactly one family.
  claim is_permutation(result.flat_map(it => it.roundings), roundings)

  // A family has no gap that's wider than the tolerance, and is measured by its commonest radius.
  claim every family in result {
    is_chain(family.roundings, percent) and is_commonest(family.usual, family.roundings)
  }

  // Two corners that nearly agree are never in different families, which go from tight to wide.
  claim every j in 0..result.size {
    every i in 0..j {
      is_clear_below(result[i].roundings, result[j].roundings, percent)
    }
  }

  members = assign_families(roundings, percent)
  var groups = List<List<Rounding>>()
  for at, member in members {
    invariant groups.size == (if at == 0 { 0 } else { members[at - 1].family + 1 })
    invariant groups.flat_map(it => it) == members[..at].map(it => it.rounding)
    invariant at == 0 or groups[groups.size - 1].last() == members[at - 1].rounding
    invariant every group in groups { is_chain(group, percent) }
    invariant every g, group in groups {
      every rounding in group {
        any k in 0..at { members[k].rounding == rounding and members[k].family == g }
      }
    }

    if member.family == groups.size { groups.push([]) }
    groups[member.family].push(member.rounding)
  }

  prove every a in members {
    every b in members {
      if a.family < b.family {
        a.rounding.radius < b.rounding.radius
          and not agree(a.rounding.radius, b.rounding.radius, percent)
      }
    }
  }

  prove every j in 0..groups.size {
    every i in 0..j { is_clear_below(groups[i], groups[j], percent) }
  }

  families = groups.map(group => Family { usual: usual_radius(group), roundings: group })
  proof flat_map_same(groups, it => it, families, it => it.roundings)
  families
}

spec fn is_chain(group: [Rounding], percent: Int) -> Bool {
  group.size > 0 and every i in 1..group.size {
    group[i - 1].radius <= group[i].radius and agree(group[i - 1].radius, group[i].radius, percent)
  }
}

spec fn is_clear_below(tighter: [Rounding], wider: [Rounding], percent: Int) -> Bool {
  every a in tighter {
    every b in wider {
      a.radius < b.radius and not agree(a.radius, b.radius, percent)
    }
  }
}

spec fn matches(radius: Int, group: [Rounding]) -> Int {
  group.count(it => agree(radius, it.radius, 1))
}

spec fn is_commonest(radius: Int, group: [Rounding]) -> Bool {
  group.any(it => it.radius == radius)
    and every other in group { matches(other.radius, group) <= matches(radius, group) }
}

// The middle one of the radii that the most others match.
fn usual_radius(group: [Rounding]) -> Length {
  claim is_commonest(result, group)

  votes = group.map(a => group.count(b => is_within(a.radius, b.radius, same_percent)))
  most = votes.max() else panic("a family is never empty")
  prove every i, a in group { votes[i] == matches(a.radius, group) }

  var winners = List<Length>()
  for i, rounding in group {
    invariant every radius in winners { is_commonest(radius, group) }

    if votes[i] == most { winners.push(rounding.radius) }
  }

  winners[(winners.size - 1) / 2]
}
