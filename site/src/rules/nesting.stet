// Which of an outline's contours lie in which, for telling whether a change has kept its ink.
import ./border { border_of }
import ./contour { Contour }
import ./shapes { Nested, nest, shapes_of }

// `first` is the contour's own index, or that of the earlier one that it's a copy of. `around` has
// those of the others that it lies in. A copy is doubtful if its ink may not be the same.
data Standing { first: Int, around: Set<Int> = Set(), is_doubtful: Bool = false }

pub type Nesting { standings: List<Standing> }

pub fn nesting_of(contours: [Contour]) -> Nesting {
  claim result.standings.size == contours.size

  // It agrees with the pictures: no hole is filled there, and nothing else is cut out.
  claim every shape in shapes_of(contours) {
    not result.is_hole(shape.ink) and every index in 0..contours.size {
      if shape.cuts(index) { result.is_hole(index) }
    }
  }

  nested = nest(contours)
  Nesting { standings: List.filled_by(contours.size, i => standing_of(i, contours, nested)) }
}

fn standing_of(index: Int, contours: [Contour], nested: [Nested]) -> Standing {
  found = nested.first_where(it => it.index == index)
    else nested.first_where(it => it.copies.has(index))
    else return Standing { first: index }
  is_doubtful = found.index != index and may_differ_in_ink(contours[index], contours[found.index])
  Standing { first: found.index, around: found.around, is_doubtful }
}

// An O that's drawn with a slit counts as a copy of its own outer edge, since each lies in the
// other. That takes a contour that touches itself, and curves that aren't the same.
fn may_differ_in_ink(a: Contour, b: Contour) -> Bool {
  (ours, theirs) = (a.curves(), b.curves())
  is_exact =
    ours.size == theirs.size and ours.all(it => theirs.has(it) or theirs.has(it.reversed()))
  not is_exact and (border_of(a).touches_itself() or border_of(b).touches_itself())
}

fn Nesting.is_hole(self, index: Int) -> Bool { @standings[index].around.size % 2 == 1 }

// A contour lies in itself, and in its copies.
pub fn Nesting.lies_in(self, inner: Int, outer: Int) -> Bool {
  first = @standings[outer].first
  @standings[inner].first == first or @standings[inner].around.has(first)
}

// Whether each of two contours lies in the other.
pub fn Nesting.relation(self, a: Int, b: Int) -> (Bool, Bool) { (@lies_in(a, b), @lies_in(b, a)) }

// Only the first of some copies is filled. So a doubtful one may show new ink where it's no copy.
fn Nesting.reveals(self, other: Nesting, index: Int) -> Bool {
  standing = @standings[index]
  standing.is_doubtful and other.standings[index].first != other.standings[standing.first].first
}

// Whether a hole's place is cut from a shape both times, by a hole that it lies in.
fn stays_cut(index: Int, shape: Int, before: Nesting, after: Nesting) -> Bool {
  any hole in 0..before.standings.size {
    before.is_hole(hole)
      and before.lies_in(hole, shape)
      and after.lies_in(hole, shape)
      and (before.lies_in(index, hole) or after.lies_in(index, hole))
  }
}

// Each shape is still a shape, and each hole is still a hole in the same shapes, unless its place
// is cut from them anyway. Copies that aren't doubtful may part or join, if that changes neither.
spec fn agree(before: Nesting, after: Nesting) -> Bool {
  size = before.standings.size
  after.standings.size == size and every i in 0..size {
    before.is_hole(i) == after.is_hole(i)
      and not (before.reveals(after, i) or after.reveals(before, i))
      and every shape in 0..size {
        if before.is_hole(i) and not before.is_hole(shape) {
          before.lies_in(i, shape) == after.lies_in(i, shape) or stays_cut(i, shape, before, after)
        }
      }
  }
}

pub spec fn has_same_ink(before: [Contour], after: [Contour]) -> Bool {
  before == after or agree(nesting_of(before), nesting_of(after))
}

// The contours that have turned from ink to a hole or back, the holes that have left a shape or
// entered one, and the doubtful copies that have come or gone.
pub fn changed_in(before: Nesting, after: Nesting) -> List<Int> {
  claim if before.standings.size == after.standings.size {
    result.is_empty() == agree(before, after)
  }

  size = before.standings.size
  var changed = List<Int>()
  for index in 0..size {
    has_moved = before.is_hole(index) and any shape in 0..size {
      not before.is_hole(shape)
        and before.lies_in(index, shape) != after.lies_in(index, shape)
        and not stays_cut(index, shape, before, after)
    }

    has_parted = before.reveals(after, index) or after.reveals(before, index)
    if has_moved or has_parted or before.is_hole(index) != after.is_hole(index) {
      changed.push(index)
    }
  }

  changed
}
