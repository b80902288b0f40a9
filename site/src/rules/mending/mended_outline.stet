// Mend all: mends each contour of an outline. Whether a contour is ink depends on which others it
// lies in, so the slightest mend can turn a shape into a hole. This takes such mends back.
import ../border { border_of }
import ../calls/setting { is_same_outline_but_for_calls }
import ../contour { Contour, Verdict }
import ../joints { classify }
import ../nesting { Nesting }
import ../survey { survey_of }
import ../tolerances { Tolerances }
import ./mended_contour { MendedContour, left_alone, mend_contour }
import ./same_ink { changed_in, has_same_ink, ink_of }
import ./terms { Terms }

// What Mend all or a mended paste would do. `by_contour` has each contour's mends, and `contours`
// is the outline to keep, which after a paste has the calls that were given back too.
pub type MendedOutline {
  pub readonly terms: Terms,
  pub readonly by_contour: List<MendedContour>,
  pub readonly contours: List<Contour>,
}
  claim every mended in @by_contour { identical(mended.terms, @terms) }
  claim is_same_outline_but_for_calls(@by_contour.map(it => it.contour), @contours)
  claim has_same_ink(@by_contour.map(it => it.original), @by_contour.map(it => it.contour))

pub fn mend_outline(contours: [Contour], terms: Terms) -> MendedOutline {
  claim identical(result.terms, terms) and result.by_contour.size == contours.size
  claim every c, mended in result.by_contour { identical(mended.original, contours[c]) }
  claim identical(result.contours, result.by_contour.map(it => it.contour))
  claim has_same_ink(contours, result.contours)

  keeping_ink(contours.map(it => mend_contour(it, terms)), terms, is_favored: _ => false)
}

// Takes back the mends that would change the ink. They're judged together, so contours that move
// alike, as copies do, are still mended. A favored one is only taken back if no other is to blame.
pub fn keeping_ink(
  proposed: [MendedContour],
  terms: Terms,
  is_favored: fn(Int) -> Bool,
) -> MendedOutline {
  proved require every mended in proposed { identical(mended.terms, terms) }
  claim identical(result.terms, terms) and result.by_contour.size == proposed.size
  claim every c, mended in result.by_contour { identical(mended.original, proposed[c].original) }
  claim identical(result.contours, result.by_contour.map(it => it.contour))

  var kept: List<MendedContour> = proposed
  if kept.any(it => it.has_mends()) {
    before = ink_of(proposed.map(it => it.original))

    // Each round takes back at least one contour's mends, and with none left the ink is the same.
    loop {
      after = ink_of(kept.map(it => it.contour))
      prove identical(kept.map(it => it.original), proposed.map(it => it.original))
      changed = changed_in(before, after)
      if changed.is_empty() { break }
      for c in to_blame(changed, kept, before.nesting, after.nesting, is_favored) {
        kept[c] = left_alone(kept[c].original, terms)
      }
    }
  }

  MendedOutline { terms, contours: kept.map(it => it.contour), by_contour: kept }
}

// One or more of the mended contours, whose mends seem to be what changed the ink of `changed`.
fn to_blame(
  changed: [Int],
  mended: [MendedContour],
  before: Nesting,
  after: Nesting,
  is_favored: fn(Int) -> Bool,
) -> List<Int> {
  // What a contour is depends only on those that it lies in, and on which of them are copies.
  all = List.filled_by(mended.size, c => c)
  involved = all.filter(c => changed.any(it => before.lies_in(it, c) or after.lies_in(it, c)))
  shifts = involved.filter(c => mended[c].has_mends()).map(c => {
    (c, involved.filter(other => before.relation(c, other) != after.relation(c, other)))
  })

  var suspects = shifts.filter(((_, others)) => not others.is_empty())
  if suspects.is_empty() { return all.filter(c => mended[c].has_mends()) }
  if not suspects.all(it => is_favored(it.0)) { suspects.retain(it => not is_favored(it.0)) }

  // Where a shape's edge has left a hole's tip, the hole's own mends may have no part in that.
  guilty = suspects.filter(((c, others)) => {
    moved = border_of(mended[c].contour)
    others.any(other => {
      still = border_of(mended[other].original)
      (moved.lies_in(still), still.lies_in(moved)) != before.relation(c, other)
    })
  })

  (if guilty.is_empty() { suspects } else { guilty }).map(it => it.0)
}

// The same mends, with the calls that these contours have.
pub fn MendedOutline.with_calls(take self, take contours: List<Contour>) -> MendedOutline {
  proved require is_same_outline_but_for_calls(@contours, contours)
  claim identical(
    (result.terms, result.by_contour, result.contours),
    (@terms, @by_contour, contours),
  )

  MendedOutline { ..self, contours }
}

pub fn MendedOutline.has_mends(self) -> Bool { @by_contour.any(it => it.has_mends()) }

// The furthest that any point or handle is from where it began.
pub fn MendedOutline.furthest_move(self) -> Int {
  @by_contour.map(it => it.furthest_move()).max() else 0
}

pub fn MendedOutline.accidents_left(self) -> Int {
  // This is what the tally will say, once the outline is kept.
  claim if survey_of(@contours, @terms.tolerances) returns survey {
    if survey.count(:accident) returns tally { result == tally }
  }

  count_accidents(@contours, @terms.tolerances)
}

// The 4 of "2 of the 4 accidents would be left".
pub fn MendedOutline.accidents_at_first(self) -> Int {
  unmended =
    List.filled_by(@contours.size, c => with_calls_that_count(@by_contour[c], @contours[c]))
  count_accidents(unmended, @terms.tolerances)
}

// The contour as it was before its mends. A paste gives some calls back only after those, and
// `kept` has them. Two kinds count as if they had been there from the start.
fn with_calls_that_count(mended: MendedContour, kept: Contour) -> Contour {
  var contour = copy mended.original
  for index, node in kept.nodes {
    if node.call == mended.contour.nodes[index].call { continue }

    // No mend touched this joint, so her call is about the very joint that was pasted.
    is_on_pasted_joint = mended.is_untouched(index)

    // This one is among the accidents that are left, so it has to be among those at first.
    is_flagged = node.call == Verdict.accident
    if is_on_pasted_joint or is_flagged { contour.nodes[mended.old_index(index)].call = node.call }
  }

  contour
}

fn count_accidents(contours: [Contour], tolerances: Tolerances) -> Int {
  contours.flat_map(it => classify(it, tolerances)).count(it => it.verdict == :accident)
}
