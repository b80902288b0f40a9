// Sorts an outline's closed contours into ink and holes. Every picture is filled from these shapes.
import ./contour { Contour }
import ./nesting { Nested, Nesting, is_closed_in, nesting_of }

// A contour in a path. `is_turned` says that it's a hole that has to be reversed, to run against
// the ink around it.
pub data Part { index: Int, is_turned: Bool = false }

pub fn Part.contour(self, contours: [Contour]) -> Contour {
  require 0 <= @index < contours.size
  claim identical(result, contours[@index]) or identical(result, contours[@index].reversed())

  if @is_turned { contours[@index].reversed() } else { contours[@index] }
}

// A contour of ink and the holes that lie in it, each by its place in the outline. It's filled as
// one path by SVG's nonzero rule, where a hole cancels one layer of ink. That isn't enough for a
// hole that crosses something or lies in doubled ink, so those are masked out as well. A hole that
// lies in several shapes is in the first one's path, and is only masked out of the rest.
pub data Shape { ink: Int, holes: List<Part> = [], masked: List<Int> = [] }

// How many times a contour is in its path.
pub spec fn Shape.uses(self, index: Int) -> Int {
  Int(@ink == index) + @holes.count(it => it.index == index)
}

pub spec fn Shape.cuts(self, index: Int) -> Bool {
  @holes.any(it => it.index == index) or @masked.has(index)
}

// The shapes' paths have only the outline's closed contours, and none of them twice.
pub spec fn fill_once(shapes: [Shape], contours: [Contour]) -> Bool {
  every index: Int {
    shapes.sum(it => it.uses(index)) <= Int(is_closed_in(contours, index))
  }
}

// Its ink and its holes, in the outline's order.
pub fn Shape.parts(self) -> List<Part> {
  claim every index: Int { result.count(it => it.index == index) == @uses(index) }

  (@holes + [Part { index: @ink }]).sorted_by(it => it.index)
}

// The contours of its path. The whole outline may have been reversed.
pub fn Shape.path(self, contours: [Contour]) -> List<Contour> {
  @parts().map(it => it.contour(contours))
}

// As much of it as is needed for a picture that shows only some of the contours.
pub fn Shape.cropped_to(self, is_shown: fn(Int) -> Bool) -> Shape? {
  if not is_shown(@ink) { return none }
  Shape { ..self, holes: @holes.filter(it => is_shown(it.index)), masked: @masked.filter(is_shown) }
}

spec fn is_hole_in(contour: Nested, ink: Int) -> Bool {
  contour.around.size % 2 == 1 and contour.around.has(ink)
}

// Each hole that lies in a shape is cut from it, unless it's within another that does.
spec fn is_to_be_cut(index: Int, ink: Int, nested: [Nested]) -> Bool {
  any hole in nested {
    hole.index == index and is_hole_in(hole, ink) and every other in nested {
      not (is_hole_in(other, ink) and hole.around.has(other.index))
    }
  }
}

pub fn shapes_of(contours: [Contour]) -> List<Shape> {
  claim fill_once(result, contours)

  // A contour is ink just if an even number of others are around it, and only its own holes cut it.
  spec found = nesting_of(contours).distinct
  claim result.map(it => it.ink) == found.filter(it => it.around.size % 2 == 0).map(it => it.index)
  claim every shape in result {
    every index: Int { shape.cuts(index) == is_to_be_cut(index, shape.ink, found) }
  }

  // The nesting's holes, which a mend has to keep, agree with the pictures: none is filled there,
  // and nothing else is cut out.
  claim every shape in result {
    not nesting_of(contours).is_hole(shape.ink) and every index in 0..contours.size {
      if shape.cuts(index) { nesting_of(contours).is_hole(index) }
    }
  }

  nesting = nesting_of(contours)
  nested = nesting.distinct
  var shapes = List<Shape>(), in_a_path = Set<Int>()
  for at, ink in nested {
    invariant every index in in_a_path {
      any it in nested { it.index == index and nesting.is_hole(index) }
    }

    invariant every index: Int {
      is_ink = any k in 0..at { nested[k].index == index and not nesting.is_hole(index) }
      shapes.sum(it => it.uses(index)) <= Int(in_a_path.has(index)) + Int(is_ink)
    }

    invariant every shape in shapes {
      every index: Int { shape.cuts(index) == is_to_be_cut(index, shape.ink, nested) }
    }

    if nesting.is_hole(ink.index) { continue }
    shapes.push(shape_of(ink, holes_in(ink.index, nesting), contours, edit in_a_path))
  }

  shapes
}

// A hole within another of them has nothing left to cut.
fn holes_in(ink: Int, nesting: Nesting) -> List<Nested> {
  claim every index: Int {
    result.any(it => it.index == index) == is_to_be_cut(index, ink, nesting.distinct)
  }

  within = nesting.distinct.filter(it => it.around.has(ink) and nesting.is_hole(it.index))
  within.filter(hole => not within.any(it => hole.around.has(it.index)))
}

// `in_a_path` has the holes that are in some shape's path already.
fn shape_of(ink: Nested, holes: [Nested], contours: [Contour], edit in_a_path: Set<Int>) -> Shape {
  claim result.ink == ink.index
  claim every index: Int {
    is_hole = holes.any(it => it.index == index)
    result.cuts(index) == is_hole
      and in_a_path.has(index) == (is_hole or (old in_a_path).has(index))
      and result.holes.count(it => it.index == index)
        == Int(in_a_path.has(index)) - Int((old in_a_path).has(index))
  }

  var shape = Shape { ink: ink.index }
  for at, hole in holes {
    invariant every index: Int {
      is_hole = holes[..at].any(it => it.index == index)
      shape.cuts(index) == is_hole
        and in_a_path.has(index) == (is_hole or (old in_a_path).has(index))
        and shape.holes.count(it => it.index == index)
          == Int(in_a_path.has(index)) - Int((old in_a_path).has(index))
    }

    if in_a_path.has(hole.index) {
      shape.masked.push(hole.index)
      continue
    }

    is_on_edge = hole.border.touches(ink.border)
    layers = if is_on_edge {
      ink.border.sense()
    } else {
      ink.border.winding(contours[hole.index].nodes[0].at)
    }

    is_crossed =
      hole.is_tangled or holes.any(it => it.index != hole.index and it.border.touches(hole.border))
    if is_on_edge or is_crossed or layers.abs() != 1 { shape.masked.push(hole.index) }
    shape.holes.push(Part { index: hole.index, is_turned: layers * hole.border.sense() > 0 })
    in_a_path.add(hole.index)
  }

  shape
}
