// Tells whether a change to an outline has kept its ink: no shape has become a hole, and no hole a
// shape.
import ../border { border_of }
import ../contour { Contour }
import ../nesting { Nesting, nesting_of }

// All that an outline's ink depends on. `doubtful` has the copies whose ink may not be the same as
// that of the contour that they copy.
pub type Ink { pub readonly nesting: Nesting, doubtful: Set<Int> }

pub fn ink_of(contours: [Contour]) -> Ink {
  claim result.nesting.size() == contours.size

  nesting = nesting_of(contours)
  var doubtful = Set<Int>()
  for index, contour in contours {
    first = nesting.first_copy(index)
    if first != index and may_differ_in_ink(contour, contours[first]) { doubtful.add(index) }
  }

  Ink { nesting, doubtful }
}

// An O that's drawn with a slit counts as a copy of its own outer edge, since each lies in the
// other. That takes a contour that touches itself, and curves that aren't the same.
fn may_differ_in_ink(a: Contour, b: Contour) -> Bool {
  (ours, theirs) = (a.curves(), b.curves())
  is_exact =
    ours.size == theirs.size and ours.all(it => theirs.has(it) or theirs.has(it.reversed()))
  not is_exact and (border_of(a).touches_itself() or border_of(b).touches_itself())
}

// Only the first of some copies is filled. So a doubtful one may show new ink where it's no copy.
fn Ink.reveals(self, other: Nesting, index: Int) -> Bool {
  @doubtful.has(index) and other.first_copy(index) != other.first_copy(@nesting.first_copy(index))
}

// Whether a hole's place is cut from a shape both times, by a hole that it lies in.
fn stays_cut(index: Int, shape: Int, before: Nesting, after: Nesting) -> Bool {
  any hole in 0..before.size() {
    before.is_hole(hole)
      and before.lies_in(hole, shape)
      and after.lies_in(hole, shape)
      and (before.lies_in(index, hole) or after.lies_in(index, hole))
  }
}

// Each shape is still a shape, and each hole is still a hole in the same shapes, unless its place
// is cut from them anyway. Copies that aren't doubtful may part or join, if that changes neither.
spec fn agree(before: Ink, after: Ink) -> Bool {
  (was, now) = (before.nesting, after.nesting)
  now.size() == was.size() and every i in 0..was.size() {
    was.is_hole(i) == now.is_hole(i)
      and not (before.reveals(now, i) or after.reveals(was, i))
      and every shape in 0..was.size() {
        if was.is_hole(i) and not was.is_hole(shape) {
          was.lies_in(i, shape) == now.lies_in(i, shape) or stays_cut(i, shape, was, now)
        }
      }
  }
}

pub spec fn has_same_ink(before: [Contour], after: [Contour]) -> Bool {
  before == after or agree(ink_of(before), ink_of(after))
}

// The contours that have turned from ink to a hole or back, the holes that have left a shape or
// entered one, and the doubtful copies that have come or gone.
pub fn changed_in(before: Ink, after: Ink) -> List<Int> {
  claim if before.nesting.size() == after.nesting.size() {
    result.is_empty() == agree(before, after)
  }

  was = before.nesting
  now = after.nesting
  var changed = List<Int>()
  for index in 0..was.size() {
    has_moved = was.is_hole(index) and any shape in 0..was.size() {
      not was.is_hole(shape)
        and was.lies_in(index, shape) != now.lies_in(index, shape)
        and not stays_cut(index, shape, was, now)
    }

    has_parted = before.reveals(now, index) or after.reveals(was, index)
    if has_moved or has_parted or was.is_hole(index) != now.is_hole(index) { changed.push(index) }
  }

  changed
}
