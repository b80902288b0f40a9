// Mend all: mends each contour of an outline. Whether a contour is ink depends on which others it
// lies in, so the slightest mend can turn a shape into a hole. This takes such mends back.
import ../border { border_of }
import ../contour { Contour }
import ../nesting { Nesting }
import ./mended_contour { MendedContour, left_alone, mend_contour }
import ./same_ink { changed_in, has_same_ink, ink_of }
import ./terms { Terms }

// There's a cleanup for each contour.
pub fn mend_outline(contours: [Contour], terms: Terms) -> List<MendedContour> {
  claim result.size == contours.size
  claim every c, cleanup in result {
    identical((cleanup.original, cleanup.terms), (contours[c], terms))
  }

  claim has_same_ink(contours, result.map(it => it.contour))

  keeping_ink(contours.map(it => mend_contour(it, terms)), is_favored: _ => false)
}

// Takes back the cleanups that would change the ink. They're judged together, so contours that move
// alike, as copies do, are still mended. A favored one is only taken back if no other is to blame.
pub fn keeping_ink(proposed: [MendedContour], is_favored: fn(Int) -> Bool) -> List<MendedContour> {
  claim result.size == proposed.size
  claim every c, cleanup in result {
    identical((cleanup.original, cleanup.terms), (proposed[c].original, proposed[c].terms))
  }

  claim has_same_ink(result.map(it => it.original), result.map(it => it.contour))

  var cleanups: List<MendedContour> = proposed
  if not cleanups.any(it => it.has_mends()) { return cleanups }

  before = ink_of(proposed.map(it => it.original))
  loop {
    after = ink_of(cleanups.map(it => it.contour))
    prove identical(cleanups.map(it => it.original), proposed.map(it => it.original))
    changed = changed_in(before, after)
    if changed.is_empty() { return cleanups }
    for c in to_blame(changed, cleanups, before.nesting, after.nesting, is_favored) {
      cleanups[c] = left_alone(cleanups[c].original, cleanups[c].terms)
    }
  }
}

// One or more of the mended contours, whose mends seem to be what changed the ink of `changed`.
fn to_blame(
  changed: [Int],
  cleanups: [MendedContour],
  before: Nesting,
  after: Nesting,
  is_favored: fn(Int) -> Bool,
) -> List<Int> {
  // What a contour is depends only on those that it lies in, and on which of them are copies.
  all = List.filled_by(cleanups.size, c => c)
  involved = all.filter(c => changed.any(it => before.lies_in(it, c) or after.lies_in(it, c)))
  shifts = involved.filter(c => cleanups[c].has_mends()).map(c => {
    (c, involved.filter(other => before.relation(c, other) != after.relation(c, other)))
  })

  var suspects = shifts.filter(((_, others)) => not others.is_empty())
  if suspects.is_empty() { return all.filter(c => cleanups[c].has_mends()) }
  if not suspects.all(it => is_favored(it.0)) { suspects.retain(it => not is_favored(it.0)) }

  // Where a shape's edge has left a hole's tip, the hole's own mends may have no part in that.
  guilty = suspects.filter(((c, others)) => {
    moved = border_of(cleanups[c].contour)
    others.any(other => {
      still = border_of(cleanups[other].original)
      (moved.lies_in(still), still.lies_in(moved)) != before.relation(c, other)
    })
  })

  (if guilty.is_empty() { suspects } else { guilty }).map(it => it.0)
}
