// Step 1 of a mended paste, whose steps are in mended_paste.stet. It finds the contours of the last
// mended paste that are being pasted again unchanged, to bring them back. Mending them afresh
// wouldn't do, since the calls that she has added would change which mends are made. In order:
//
// - Check that the last paste's origin still holds.
// - Find which of the origin's contours each pasted one is.
// - Mend it as it was mended then, and check that this gives the contour that she has now.
import json { Json }
import ../calls/setting { is_same_contour_but_for_calls, with_calls_of }
import ../contour { Contour, coincide_in_order }
import ./mended_contour { MendedContour, left_alone, mend_contour }
import ./mended_outline { MendedOutline }
import ./terms { Terms }

// What a mended paste began from. Its contours have the calls that they had then, which kept those
// joints from being mended.
pub data Origin { contours: List<Contour>, terms: Terms }
pub Origin is Json

pub fn origin_of(paste: MendedOutline) -> Origin {
  Origin { contours: paste.by_contour.map(it => it.original), terms: paste.terms }
}

// A pasted contour that's to be the earlier outline's one at `place` again, and how it gets there.
pub data Comeback { place: Int, mended: MendedContour }

// Each is under the place of its contour in the paste.
pub type Comebacks = Map<Int, Comeback>

// `earlier` is what `origin` was mended into, with her calls as they are now.
pub fn comebacks_of(
  pasted: [Contour],
  earlier: [Contour],
  origin: Origin?,
  terms: Terms,
) -> Comebacks {
  claim are_comebacks_of(result, pasted, earlier, origin, terms)

  var comebacks = Map<Int, Comeback>()
  first = origin else return comebacks
  if not first.still_holds(earlier, terms) { return comebacks }
  for c, found in first.places_of(pasted) {
    place = found else continue
    comebacks[c] =
      comeback_of(pasted[c], first.contours[place], earlier, place, terms) else continue
  }

  comebacks
}

pub spec fn are_comebacks_of(
  comebacks: Comebacks,
  pasted: [Contour],
  earlier: [Contour],
  origin: Origin?,
  terms: Terms,
) -> Bool {
  every c, it in comebacks {
    origin is not none and 0 <= c < pasted.size and is_comeback_of(it, pasted[c], earlier, terms)
  }
}

spec fn is_comeback_of(
  comeback: Comeback,
  pasted: Contour,
  earlier: [Contour],
  terms: Terms,
) -> Bool {
  0 <= comeback.place < earlier.size
    and is_same_contour_but_for_calls(pasted, comeback.mended.original)
    and identical(comeback.mended.terms, terms)
    and coincide_in_order(comeback.mended.contour, earlier[comeback.place])
}

// Whether the settings and the scale are the same, and she hasn't taken back a call that it had.
fn Origin.still_holds(self, earlier: [Contour], terms: Terms) -> Bool {
  called = called_in(earlier)

  // Another contour that reaches just as far can change the last digit of the scale.
  scales = terms.wall.millimeters_per_unit / @terms.wall.millimeters_per_unit
  (terms.allowance, terms.tolerances) == (@terms.allowance, @terms.tolerances)
    and (scales - 1.0).abs() < 1e-12
    and called_in(@contours).all(number => called.has(number))
}

fn called_in(contours: [Contour]) -> Set<Int> {
  nodes = contours.flat_map(it => it.nodes)
  Set.of(nodes.filter(it => it.call is not none).map(it => it.number))
}

// Which of its contours each pasted one is. Copies are matched in order, unless the text has as
// many contours as before, when each keeps its place if it can.
fn Origin.places_of(self, pasted: [Contour]) -> List<Int?> {
  var places: List<Int?> = List.filled_by(pasted.size, c => {
    if pasted.size == @contours.size and coincide_in_order(pasted[c], @contours[c]) {
      c
    } else {
      none
    }
  })

  var taken = Set.of(places.filter_map(it => it))
  for c, contour in pasted {
    for place, first in @contours {
      if places[c] is none and not taken.has(place) and coincide_in_order(contour, first) {
        places[c] = place
        taken.add(place)
      }
    }
  }

  places
}

// It's mended just as it was the first time, which for the sake of the ink may have been not at
// all.
fn comeback_of(
  pasted: Contour,
  first: Contour,
  earlier: [Contour],
  place: Int,
  terms: Terms,
) -> Comeback? {
  claim if result is some(it) { is_comeback_of(it, pasted, earlier, terms) }

  was = try earlier.get(place)
  original = with_calls_of(pasted, first)
  mended = if coincide_in_order(first, was) {
    left_alone(original, terms)
  } else {
    mend_contour(original, terms)
  }

  if coincide_in_order(mended.contour, was) { Comeback { place, mended } } else { none }
}
