// Which of an outline's contours lie inside which, and so which are holes. The pictures are filled
// from this by shapes.stet, and same_ink.stet compares it before and after a mend.
import ./border { Border, border_of }
import ./contour { Contour }

// A closed contour, by its index in the outline. `around` has the index of each other one that it
// lies wholly inside, not counting copies.
pub data Nested { index: Int, border: Border, is_tangled: Bool, around: Set<Int> = Set() }

// `distinct` has the closed contours in order, without their copies. For each contour of the
// outline, `entries` says which of those it is, or is a copy of. An open contour has none.
pub type Nesting { pub readonly distinct: List<Nested>, entries: List<Int?> }
  claim @distinct.all_distinct(it => it.index)
  claim every entry in @entries {
    if entry is some(k) { 0 <= k < @distinct.size }
  }
  claim every k, it in @distinct { @entries.get(it.index) is some(entry) and entry == k }

pub fn nesting_of(contours: [Contour]) -> Nesting {
  claim result.size() == contours.size
  claim every it in result.distinct { is_closed_in(contours, it.index) }

  // A closed contour is only left out if it's a copy of one that's listed.
  claim every index, contour in contours {
    if contour.is_closed { is_listed_or_copied(index, contour, result.distinct) }
  }

  var distinct = List<Nested>(), entries = List<Int?>()
  for index, contour in contours {
    invariant every i, earlier in contours[..index] {
      if earlier.is_closed { is_listed_or_copied(i, earlier, distinct) }
    }

    if not contour.is_closed {
      entries.push(none)
      continue
    }

    border = border_of(contour)
    match distinct.find_where(it => border.is_copy_of(it.border)) {
      some(first) => entries.push(first)
      none => {
        entries.push(distinct.size)
        distinct.push(Nested { index, is_tangled: border.touches_itself(), border })
      }
    }
  }

  // With the largest first, one that's deeply nested can learn most of what's around it from the
  // contour just outside it.
  order = List.filled_by(distinct.size, k => k).sorted_by(k => -distinct[k].border.box.size())
  for at, k in order { distinct[k].around = find_around(distinct, order, at) }
  Nesting { distinct, entries }
}

pub spec fn is_closed_in(contours: [Contour], index: Int) -> Bool {
  0 <= index < contours.size and contours[index].is_closed
}

spec fn is_listed_or_copied(index: Int, contour: Contour, distinct: [Nested]) -> Bool {
  any it in distinct {
    it.index == index or border_of(contour).is_copy_of(it.border)
  }
}

// Looks back through `order` from the contour that's `at` there, and then at those after it.
fn find_around(distinct: [Nested], order: [Int], at: Int) -> Set<Int> {
  inner = distinct[order[at]]
  var found = Set<Int>(), implied = Set<Int>()
  for back in 1..order.size {
    outer = distinct[order[(at - back).floor_mod(order.size)]]

    // A contour that crosses itself may have a gap in its ink, which another can go right round.
    if implied.has(outer.index) and not outer.is_tangled {
      found.add(outer.index)
    } else if inner.border.lies_in(outer.border) {
      found.add(outer.index)
      for index in outer.around { implied.add(index) }
    }
  }

  found
}

// How many contours the outline has.
pub fn Nesting.size(self) -> Int { @entries.size }

// The earliest contour that this one is a copy of, or else its own index.
pub fn Nesting.first_copy(self, index: Int) -> Int {
  @distinct[@entries[index] else return index].index
}

pub fn Nesting.is_hole(self, index: Int) -> Bool {
  @distinct[@entries[index] else return false].around.size % 2 == 1
}

// A contour lies in itself, and in its copies.
pub fn Nesting.lies_in(self, inner: Int, outer: Int) -> Bool {
  nested = @distinct[@entries[inner] else return inner == outer]
  first = @first_copy(outer)
  nested.index == first or nested.around.has(first)
}

// Whether each of two contours lies in the other.
pub fn Nesting.relation(self, a: Int, b: Int) -> (Bool, Bool) { (@lies_in(a, b), @lies_in(b, a)) }
