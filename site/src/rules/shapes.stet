// Sorts an outline's closed contours into ink and holes. Every picture is filled from these shapes.
import ./border { Border, border_of }
import ./contour { Contour }

// A contour in a path. `is_turned` says that it's a hole that has to be reversed, to run against
// the ink around it.
pub data Part { index: Int, is_turned: Bool = false }

pub fn Part.contour(self, contours: [Contour]) -> Contour {
  require 0 <= @index < contours.size
  claim identical(result, contours[@index]) or identical(result, contours[@index].reversed())

  if @is_turned { contours[@index].reversed() } else { contours[@index] }
}

// A contour of ink and the holes that lie in it, each by its place in the outline. It's filled as
// one path by SVG's nonzero rule, where a hole cancels one layer of ink. That isn't enough for a
// hole that crosses something or lies in doubled ink, so those are masked out as well. A hole that
// lies in several shapes is in the first one's path, and is only masked out of the rest.
pub data Shape { ink: Int, holes: List<Part> = [], masked: List<Int> = [] }

// How many times a contour is in its path.
pub spec fn Shape.uses(self, index: Int) -> Int {
  Int(@ink == index) + @holes.count(it => it.index == index)
}

pub spec fn Shape.cuts(self, index: Int) -> Bool {
  @holes.any(it => it.index == index) or @masked.has(index)
}

// The shapes' paths have only the outline's closed contours, and none of them twice.
pub spec fn fill_once(shapes: [Shape], contours: [Contour]) -> Bool {
  every index: Int {
    shapes.sum(it => it.uses(index)) <= Int(is_closed_in(contours, index))
  }
}

pub spec fn is_closed_in(contours: [Contour], index: Int) -> Bool {
  0 <= index < contours.size and contours[index].is_closed
}

// Its ink and its holes, in the outline's order.
pub fn Shape.parts(self) -> List<Part> {
  claim every index: Int { result.count(it => it.index == index) == @uses(index) }

  (@holes + [Part { index: @ink }]).sorted_by(it => it.index)
}

// The contours of its path. The whole outline may have been reversed.
pub fn Shape.path(self, contours: [Contour]) -> List<Contour> {
  @parts().map(it => it.contour(contours))
}

// As much of it as is needed for a picture that shows only some of the contours.
pub fn Shape.part(self, is_shown: fn(Int) -> Bool) -> Shape? {
  if not is_shown(@ink) { return none }
  Shape { ..self, holes: @holes.filter(it => is_shown(it.index)), masked: @masked.filter(is_shown) }
}

// `around` has the index of each other contour that this one lies wholly inside, and `copies` has
// the later ones that it stands for.
pub data Nested {
  index: Int,
  border: Border,
  is_tangled: Bool,
  around: Set<Int> = Set(),
  copies: List<Int> = [],
}

pub fn Nested.is_hole(self) -> Bool { @around.size % 2 == 1 }

spec fn is_hole_in(contour: Nested, ink: Int) -> Bool {
  contour.around.size % 2 == 1 and contour.around.has(ink)
}

// Each hole that lies in a shape is cut from it, unless it's within another that does.
spec fn is_to_be_cut(index: Int, ink: Int, nested: [Nested]) -> Bool {
  any hole in nested {
    hole.index == index and is_hole_in(hole, ink) and every other in nested {
      not (is_hole_in(other, ink) and hole.around.has(other.index))
    }
  }
}

pub fn shapes_of(contours: [Contour]) -> List<Shape> {
  claim fill_once(result, contours)

  // A contour is ink just if an even number of others are around it, and only its own holes cut it.
  spec found = nest(contours)
  claim result.map(it => it.ink) == found.filter(it => it.around.size % 2 == 0).map(it => it.index)
  claim every shape in result {
    every index: Int { shape.cuts(index) == is_to_be_cut(index, shape.ink, found) }
  }

  nested = nest(contours)
  var shapes = List<Shape>(), in_a_path = Set<Int>()
  for at, ink in nested {
    invariant every index in in_a_path {
      any it in nested { it.index == index and it.is_hole() }
    }

    invariant every index: Int {
      is_ink = any k in 0..at { nested[k].index == index and not nested[k].is_hole() }
      shapes.sum(it => it.uses(index)) <= Int(in_a_path.has(index)) + Int(is_ink)
    }

    invariant every shape in shapes {
      every index: Int { shape.cuts(index) == is_to_be_cut(index, shape.ink, nested) }
    }

    if ink.is_hole() { continue }
    shapes.push(shape_of(ink, holes_in(ink.index, nested), contours, edit in_a_path))
  }

  shapes
}

// A hole within another of them has nothing left to cut.
fn holes_in(ink: Int, nested: [Nested]) -> List<Nested> {
  claim every index: Int {
    result.any(it => it.index == index) == is_to_be_cut(index, ink, nested)
  }

  within = nested.filter(it => it.is_hole() and it.around.has(ink))
  within.filter(hole => not within.any(it => hole.around.has(it.index)))
}

// `in_a_path` has the holes that are in some shape's path already.
fn shape_of(ink: Nested, holes: [Nested], contours: [Contour], edit in_a_path: Set<Int>) -> Shape {
  claim result.ink == ink.index
  claim every index: Int {
    is_hole = holes.any(it => it.index == index)
    result.cuts(index) == is_hole
      and in_a_path.has(index) == (is_hole or (old in_a_path).has(index))
      and result.holes.count(it => it.index == index)
        == Int(in_a_path.has(index)) - Int((old in_a_path).has(index))
  }

  var shape = Shape { ink: ink.index }
  for at, hole in holes {
    invariant every index: Int {
      is_hole = holes[..at].any(it => it.index == index)
      shape.cuts(index) == is_hole
        and in_a_path.has(index) == (is_hole or (old in_a_path).has(index))
        and shape.holes.count(it => it.index == index)
          == Int(in_a_path.has(index)) - Int((old in_a_path).has(index))
    }

    if in_a_path.has(hole.index) {
      shape.masked.push(hole.index)
      continue
    }

    is_on_edge = hole.border.touches(ink.border)
    layers = if is_on_edge {
      ink.border.sense()
    } else {
      ink.border.winding(contours[hole.index].nodes[0].at)
    }

    is_crossed =
      hole.is_tangled or holes.any(it => it.index != hole.index and it.border.touches(hole.border))
    if is_on_edge or is_crossed or layers.abs() != 1 { shape.masked.push(hole.index) }
    shape.holes.push(Part { index: hole.index, is_turned: layers * hole.border.sense() > 0 })
    in_a_path.add(hole.index)
  }

  shape
}

// The closed contours, without their copies.
pub fn nest(contours: [Contour]) -> List<Nested> {
  claim result.all_distinct(it => it.index)
  claim every it in result { is_closed_in(contours, it.index) }

  // One is only left out if it's a copy of one that's kept.
  claim every index, contour in contours {
    if contour.is_closed { is_kept_or_copied(index, contour, result) }
  }

  var nested = List<Nested>()
  for index, contour in contours {
    invariant every i, earlier in contours[..index] {
      if earlier.is_closed { is_kept_or_copied(i, earlier, nested) }
    }

    if not contour.is_closed { continue }
    border = border_of(contour)
    match nested.find_where(it => border.is_copy_of(it.border)) {
      some(first) => nested[first].copies.push(index)
      none => nested.push(Nested { index, is_tangled: border.touches_itself(), border })
    }
  }

  // With the largest first, one that's deeply nested can learn most of what's around it from the
  // contour just outside it.
  nested.sort_by(it => -it.border.box.size())
  for i in 0..nested.size { nested[i].around = around(nested, i) }
  nested.sorted_by(it => it.index)
}

spec fn is_kept_or_copied(index: Int, contour: Contour, nested: [Nested]) -> Bool {
  any it in nested {
    it.index == index or border_of(contour).is_copy_of(it.border)
  }
}

// Looks back through the list from the one at `inner`, and then at those after it.
fn around(nested: [Nested], inner: Int) -> Set<Int> {
  var found = Set<Int>(), implied = Set<Int>()
  for back in 1..nested.size {
    outer = nested[(inner - back).floor_mod(nested.size)]

    // A contour that crosses itself may have a gap in its ink, which another can go right round.
    if implied.has(outer.index) and not outer.is_tangled {
      found.add(outer.index)
    } else if nested[inner].border.lies_in(outer.border) {
      found.add(outer.index)
      for index in outer.around { implied.add(index) }
    }
  }

  found
}
