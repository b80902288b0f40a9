// Which of an outline's contours lie in which, for telling whether a change has kept its ink.
import ./border { border_of }
import ./contour { Contour }
import ./shapes { Nested, nest, shapes_of }

// `first` is the contour's own index, or that of the earlier one that it's a copy of. `around` has
// those of the others that it lies in. It's tangled if it touches itself.
data Standing { first: Int, around: Set<Int> = Set(), is_tangled: Bool = false }

pub type Nesting { standings: List<Standing> }

pub fn nesting_of(contours: [Contour]) -> Nesting {
  claim result.standings.size == contours.size

  // It agrees with the pictures: no hole is filled there, and nothing else is cut out.
  claim every shape in shapes_of(contours) {
    not result.is_hole(shape.ink) and every index in 0..contours.size {
      if shape.cuts(index) { result.is_hole(index) }
    }
  }

  nested = nest(contours)
  Nesting { standings: List.filled_by(contours.size, i => standing_of(i, contours[i], nested)) }
}

fn standing_of(index: Int, contour: Contour, nested: [Nested]) -> Standing {
  found = nested.first_where(it => it.index == index)
    else nested.first_where(it => it.copies.has(index))
    else return Standing { first: index }
  is_tangled = if found.index == index { found.is_tangled } else { border_of(contour).touches_itself() }
  Standing { first: found.index, around: found.around, is_tangled }
}

fn Nesting.is_hole(self, index: Int) -> Bool { @standings[index].around.size % 2 == 1 }

// A contour lies in itself, and in its copies.
pub fn Nesting.lies_in(self, inner: Int, outer: Int) -> Bool {
  first = @standings[outer].first
  @standings[inner].first == first or @standings[inner].around.has(first)
}

// Whether each of two contours lies in the other.
pub fn Nesting.relation(self, a: Int, b: Int) -> (Bool, Bool) { (@lies_in(a, b), @lies_in(b, a)) }

// Whether a tangled contour has a copy here that it hasn't in `other`. The two may not have the same
// ink, as when it's an O with a slit and the copy is solid, and only the first of them is filled.
fn Nesting.parts_a_tangle(self, other: Nesting, index: Int) -> Bool {
  @standings[index].is_tangled and any i in 0..@standings.size {
    @standings[i].first == @standings[index].first
      and other.standings[i].first != other.standings[index].first
  }
}

// Whether a hole's place is cut from a shape both times, by a hole that it lies in.
fn stays_cut(index: Int, shape: Int, before: Nesting, after: Nesting) -> Bool {
  any hole in 0..before.standings.size {
    before.is_hole(hole)
      and before.lies_in(hole, shape)
      and after.lies_in(hole, shape)
      and (before.lies_in(index, hole) or after.lies_in(index, hole))
  }
}

// Each shape is still a shape, and each hole is still a hole in the same shapes, unless its place is
// cut from them anyway. Copies may part or join, if that changes neither and they aren't tangled.
spec fn agree(before: Nesting, after: Nesting) -> Bool {
  size = before.standings.size
  after.standings.size == size and every i in 0..size {
    before.is_hole(i) == after.is_hole(i)
      and not (before.parts_a_tangle(after, i) or after.parts_a_tangle(before, i))
      and every shape in 0..size {
        if before.is_hole(i) and not before.is_hole(shape) {
          before.lies_in(i, shape) == after.lies_in(i, shape) or stays_cut(i, shape, before, after)
        }
      }
  }
}

pub spec fn has_same_ink(before: [Contour], after: [Contour]) -> Bool {
  before == after or agree(nesting_of(before), nesting_of(after))
}

// The contours that have turned from ink to a hole or back, the holes that have left a shape or
// entered one, and the tangles that have lost a copy or gained one.
pub fn changed_in(before: Nesting, after: Nesting) -> List<Int> {
  claim if before.standings.size == after.standings.size {
    result.is_empty() == agree(before, after)
  }

  size = before.standings.size
  var changed = List<Int>()
  for index in 0..size {
    has_moved = before.is_hole(index) and any shape in 0..size {
      not before.is_hole(shape)
        and before.lies_in(index, shape) != after.lies_in(index, shape)
        and not stays_cut(index, shape, before, after)
    }

    has_parted = before.parts_a_tangle(after, index) or after.parts_a_tangle(before, index)
    if has_moved or has_parted or before.is_hole(index) != after.is_hole(index) {
      changed.push(index)
    }
  }

  changed
}
