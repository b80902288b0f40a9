// Mend it, Mend all and a mended paste each keep the ink.
import random
import ../../drawing/exports { svg_of }
import ../../drawing/painter { has_ink, layers_of }
import ../bounds { bounds_of }
import ../fixtures { contours_of, random_boxes, specked_box, terms }
import ../joints { classify }
import ../point { point }
import ../shapes { shapes_of }
import ../tolerances { Tolerances }
import ./mend { mend_of, with_mend }
import ./mend_it { with_one_mend }
import ./mended_contour { mend_contour }
import ./mended_outline { mend_outline }
import ./mended_paste { mend_paste }

// Whether the download has ink in the middle of each cell of `random_boxes`. No edge comes near
// those.
fn picture_of(contours: [Contour]) -> Text {
  layers = layers_of(svg_of(contours, shapes_of(contours), bounds_of([])))
  cells = List.filled_by(25, i => point(F64(i % 5 * 100 + 50), F64(i / 5 * 100 + 50)))
  cells.map(it => if has_ink(layers, it) { "#" } else { "." }).join("")
}

test "Mend all and a mended paste leave ink and holes as they were" (seed: u64) {
  set_time_limit(120s)
  var dice = random.new(seed)
  contours = contours_of(random_boxes(edit dice).join(" "))
  expect picture_of(mend_outline(contours, terms(10.0)).contours) == picture_of(contours)
  expect picture_of(mend_paste(contours, [], terms(10.0)).contours) == picture_of(contours)
}

test "so does Mend it, on one accident after another" (seed: u64) {
  set_time_limit(120s)
  var dice = random.new(seed)
  var contours = contours_of("{random_boxes(edit dice).join(" ")} {specked_hole}")
  at_first = picture_of(contours)
  for _ in 0..6 {
    place = dice.below(contours.size)
    accidents = classify(contours[place], Tolerances {}).filter(it => it.verdict == :accident)
    if accidents.is_empty() { continue }
    joint = accidents[dice.below(accidents.size)]
    mend = mend_of(contours[place], joint.index, Tolerances {}) else continue
    offered = with_one_mend(contours, place, mend)

    // Looking only at the contours nearby gives the same answer as looking at them all.
    var forced = copy contours
    forced[place] = with_mend(contours[place], mend)
    expect (offered is not none) == changed_in(ink_of(contours), ink_of(forced)).is_empty()
    contours = offered else continue
    expect picture_of(contours) == at_first
  }
}

// Whether Mend all changes each of these contours.
fn mended_of(texts: [Str]) -> List<Bool> {
  mend_outline(contours_of(texts.join(" ")), terms(10.0)).by_contour.map(it => it.has_mends())
}

const specked_hole = "M5 5 H45 h0.1 V45 H5 Z"

test "only the contours whose mends would change the ink are left" {
  (frame, touching_hole) = ("M-50 -50 H700 h0.1 V500 H-50 Z", "M600.1 200 L300 100 v0.1 V300 Z")
  expect mended_of([specked_box, touching_hole, touching_hole, specked_hole, specked_hole])
    == [false, true, true, true, true]
  expect mended_of([frame, frame, specked_box, touching_hole]) == [true, true, false, true]
}

test "a hairline ring isn't filled in by making its two sides copies" {
  expect mended_of(["M0 0 H600 V400 H0 Z", "M0 0 H600 l0.1 0.1 L600 400 H0 Z"]) == [false, false]
}

test "a hole isn't moved out of some of the shapes that it's cut from" {
  (wide, hole) = ("M-50 10 H700 V390 H-50 Z", "M600.1 200 L300 100 V300 Z")
  expect mended_of([specked_box, "M10 -50 H600 h0.1 V450 H10 Z", wide, hole])
    == [false, false, false, false]
}

test "but it may move into a shape within a hole that's cut from that shape anyway" {
  (small, its_shape) = ("M100 200 v-0.1 L300 200 V300 H100 Z", "M100 0 H400 V400 H100 Z")
  (large, other_shape) = ("M100 200 H400 V500 H100 Z", "M0 200 H500 V500 H0 Z")
  expect mended_of([small, its_shape, large, other_shape]) == [true, false, false, false]
}

test "Mend it may part two copies if they only overlap, unless there's a hole in them" {
  kinked = "M0 0 C50 -50 100 -51 150 -50 C200 -47 300 50 300 100 V300 H0 Z"
  (others, is_made) = each(("", true), (specked_hole, false))
  contours = contours_of("{kinked} {kinked} {others}")
  mend = mend_of(contours[0], 1, Tolerances {}) else panic("it has a mend")
  expect (with_one_mend(contours, 0, mend) is not none) == is_made
}

test "other contours don't stop the copies beside them from being mended" (seed: u64) {
  var dice = random.new(seed)
  beside = "M600 0 H900 h0.1 V400 H600 Z"
  mended = mended_of([beside, random_boxes(edit dice).join(" "), beside])
  expect mended[0] and mended[mended.size - 1]
}

// README.md lets these be left, to be safe.
fn has_doubtful_copy(contours: [Contour]) -> Bool {
  contours.any(
    a => border_of(a).touches_itself() and contours.any(b => {
      border_of(a).is_copy_of(border_of(b)) and places_in(a) != places_in(b)
    })
  )
}

fn places_in(contour: Contour) -> List<Text> { contour.nodes.map(it => it.at.written()).sorted() }

test "exact copies with whiskers may part, if that changes no ink" {
  whiskered = "M200 200 H300 h-0.1 L300 300 v0.1 L200 300 h0.1 Z"
  backward = "M200.1 300 H200 L300 300.1 V300 L299.9 200 H300 H200 Z"
  expect mended_of([whiskered, backward]) == [true, true]
}

test "where each contour's own mends leave the same shapes, all of them are made" (seed: u64) {
  var dice = random.new(seed)
  contours = contours_of(random_boxes(edit dice).join(" "))
  each_alone = contours.map(it => mend_contour(it, terms(10.0)).contour)
  is_in_doubt = has_doubtful_copy(contours) or has_doubtful_copy(each_alone)
  if shapes_of(each_alone) == shapes_of(contours) and not is_in_doubt {
    expect mend_outline(contours, terms(10.0)).contours == each_alone
  }
}

// The O is one contour, with a slit to its counter. Each of the two lies in the other, so the solid
// one counts as a copy, and isn't filled.
test "a counter isn't filled in by parting an O from a solid contour with the same outer edge" {
  solid = "M0 0 C50 -50 100 -51 150 -50 C200 -47 300 50 300 100 V300 H0 V0"
  contours = contours_of("{solid} L100 120 V200 H200 V120 H100 Z {solid}")
  mend = mend_of(contours[0], 1, Tolerances {}) else panic("it has a mend")
  expect picture_of(with_one_mend(contours, 0, mend) else contours) == picture_of(contours)
}
