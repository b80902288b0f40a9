// Sorts an outline's closed contours into ink and holes. Every picture is filled from these shapes.
import ./border { Border, border_of }
import ./contour { Contour }

// `is_turned` says that the hole has to be reversed, to run against the ink around it.
pub data Hole { index: Int, is_turned: Bool }

// A contour of ink and the holes that lie in it, each by its place in the outline. It's filled as
// one path by SVG's nonzero rule, where a hole cancels one layer of ink. That isn't enough for a
// hole that crosses something or lies in doubled ink, so those are masked out as well. A hole that
// lies in several shapes is in the first one's path, and is only masked out of the rest.
pub data Shape { ink: Int, holes: List<Hole> = [], masked: List<Int> = [] }

// The contours of its path, in the outline's order. The whole outline may have been reversed.
pub fn Shape.path(self, contours: [Contour]) -> List<Contour> {
  parts = (@holes + [Hole { index: @ink, is_turned: false }]).sorted_by(it => it.index)
  parts.map(it => if it.is_turned { contours[it.index].reversed() } else { contours[it.index] })
}

// As much of it as is needed for a picture that shows only some of the contours.
pub fn Shape.part(self, is_shown: fn(Int) -> Bool) -> Shape? {
  if not is_shown(@ink) { return none }
  Shape { ..self, holes: @holes.filter(it => is_shown(it.index)), masked: @masked.filter(is_shown) }
}

// `around` has the index of each other contour that this one lies wholly inside.
data Nested { index: Int, border: Border, is_tangled: Bool, around: Set<Int> = Set() }

fn Nested.is_hole(self) -> Bool { @around.size % 2 == 1 }

pub fn shapes_of(contours: [Contour]) -> List<Shape> {
  nested = nest(contours)
  var shapes = List<Shape>(), in_a_path = Set<Int>()
  for ink in nested {
    if ink.is_hole() { continue }

    // A hole within another of them has nothing left to cut.
    within = nested.filter(it => it.is_hole() and it.around.has(ink.index))
    holes = within.filter(hole => not within.any(it => hole.around.has(it.index)))

    var shape = Shape { ink: ink.index }
    for hole in holes {
      if in_a_path.has(hole.index) {
        shape.masked.push(hole.index)
        continue
      }

      is_on_edge = hole.border.touches(ink.border)
      layers = if is_on_edge {
        ink.border.sense()
      } else {
        ink.border.winding(contours[hole.index].nodes[0].at)
      }

      is_crossed = hole.is_tangled
        or holes.any(it => it.index != hole.index and it.border.touches(hole.border))
      if is_on_edge or is_crossed or layers.abs() != 1 { shape.masked.push(hole.index) }
      shape.holes.push(Hole { index: hole.index, is_turned: layers * hole.border.sense() > 0 })
      in_a_path.add(hole.index)
    }

    shapes.push(shape)
  }

  shapes
}

// The closed contours, without their copies.
fn nest(contours: [Contour]) -> List<Nested> {
  var nested = List<Nested>()
  for index, contour in contours {
    if not contour.is_closed { continue }
    border = border_of(contour)
    if nested.any(it => border.is_copy_of(it.border)) { continue }
    nested.push(Nested { index, is_tangled: border.touches_itself(), border })
  }

  // With the largest first, one that's deeply nested can learn most of what's around it from the
  // contour just outside it.
  nested.sort_by(it => -it.border.box.size())
  for i in 0..nested.size { nested[i].around = around(nested, i) }
  nested.sorted_by(it => it.index)
}

// Looks back through the list from the one at `inner`, and then at those after it.
fn around(nested: [Nested], inner: Int) -> Set<Int> {
  var found = Set<Int>(), implied = Set<Int>()
  for back in 1..nested.size {
    outer = nested[(inner - back).floor_mod(nested.size)]

    // A contour that crosses itself may have a gap in its ink, which another can go right round.
    if implied.has(outer.index) and not outer.is_tangled {
      found.add(outer.index)
    } else if nested[inner].border.lies_in(outer.border) {
      found.add(outer.index)
      for index in outer.around { implied.add(index) }
    }
  }

  found
}
