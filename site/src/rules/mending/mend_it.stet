// Mend it: one mend, on a whole outline whose ink it mustn't change.
import ../border { border_of }
import ../contour { Contour, contours_at }
import ./mend { Mend, with_mend }
import ./same_ink { changed_in, has_same_ink, ink_of }

// The outline once a mend is made on the contour at `place`, unless that would change its ink.
pub fn with_one_mend(contours: [Contour], place: Int, mend: Mend) -> List<Contour>? {
  require 0 <= place < contours.size, mend.fits(contours[place])
  claim if result is some(mended) {
    places = places_near([contours[place], mended[place]], contours)
    has_same_ink(contours_at(places, contours), contours_at(places, mended))
  }

  var mended: List<Contour> = contours
  mended[place] = with_mend(contours[place], mend)

  // This runs for each joint that she goes to, so it leaves out the contours that it can't affect.
  near = places_near([contours[place], mended[place]], contours)
  (before, after) = (ink_of(contours_at(near, contours)), ink_of(contours_at(near, mended)))
  if changed_in(before, after).is_empty() { mended } else { none }
}

// The contours that may lie in one of `these`, or round one, or round anything that lies in one.
fn places_near(these: [Contour], contours: [Contour]) -> List<Int> {
  borders = these.map(border_of)
  List.filled_by(contours.size, c => c).filter(c => {
    border = border_of(contours[c])
    borders.any(it => it.is_near(border))
  })
}
