// Groups rounded corners whose radii nearly agree.
import ./point { Length }
import ./roundings { Rounding }

// Radii within a hundredth of each other are the same, as far as an export's rounding can tell.
const same_percent = 1

fn is_within(a: Length, b: Length, percent: Int) -> Bool {
  max(a, b) * 100 <= min(a, b) * (100 + percent)
}

// A corner, and which family it's in. Families count from 0, starting with the tightest.
pub data Member { rounding: Rounding, family: Int }

// The corners from tightest to widest. A family ends only at a gap of more than `percent`.
pub fn assign_families(roundings: [Rounding], percent: u8) -> List<Member> {
  // Every corner is in exactly one family.
  claim is_permutation(result.map(it => it.rounding), roundings)

  // Each one stays with the next just when their radii nearly agree.
  claim every i in 1..result.size {
    (a, b) = (result[i - 1], result[i])
    is_near = b.rounding.radius * 100 <= a.rounding.radius * (100 + Int(percent))
    a.rounding.radius <= b.rounding.radius and b.family == a.family + (if is_near { 0 } else { 1 })
  }

  // So a near miss is never hidden by putting the two corners in different families.
  claim every j in 0..result.size {
    every i in 0..j {
      if is_within(result[i].rounding.radius, result[j].rounding.radius, percent) {
        result[i].family == result[j].family
      }
    }
  }

  sorted = roundings.sorted_by(it => it.radius)
  var members = List<Member>(), family = 0
  for i, rounding in sorted {
    invariant members.size == i and (if i > 0 { members[i - 1].family == family })
    invariant every k in 0..i { members[k].rounding == sorted[k] }

    prove every k in 0..i {
      if is_within(sorted[k].radius, rounding.radius, percent) {
        is_within(sorted[k].radius, sorted[i - 1].radius, percent)
          and is_within(sorted[i - 1].radius, rounding.radius, percent)
      }
    } by {
      between_is_within(sorted[k].radius, sorted[i - 1].radius, rounding.radius, percent)
    }

    if i > 0 and not is_within(sorted[i - 1].radius, rounding.radius, percent) { family += 1 }
    members.push(Member { rounding, family })
  }

  members
}

// A radius that lies between two that nearly agree is near to both of them.
proof fn between_is_within(low: Length, middle: Length, high: Length, percent: u8) {
  require low <= middle <= high
  claim if is_within(low, high, percent) {
    is_within(low, middle, percent) and is_within(middle, high, percent)
  }
}

// `usual` is the radius that most of its corners have.
pub data Family { usual: Length, roundings: List<Rounding> }

pub fn Family.is_odd(self, rounding: Rounding) -> Bool {
  not is_within(rounding.radius, @usual, same_percent)
}

pub fn families_of(roundings: [Rounding], percent: u8) -> List<Family> {
  var groups = List<List<Rounding>>()
  for member in assign_families(roundings, percent) {
    if member.family == groups.size { groups.push([]) }
    groups[member.family].push(member.rounding)
  }

  groups.map(group => Family { usual: usual_radius(group), roundings: group })
}

// The middle one of the radii that the most others match.
fn usual_radius(group: [Rounding]) -> Length {
  votes = group.map(a => group.count(b => is_within(a.radius, b.radius, same_percent)))
  most = votes.max() else panic("a family is never empty")
  var winners = List<Length>()
  for i, rounding in group {
    if votes[i] == most { winners.push(rounding.radius) }
  }

  winners[(winners.size - 1) / 2]
}
