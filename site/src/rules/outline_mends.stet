// Mend it and Mend all, on a whole outline.
import ./cleanup { Cleanup, Terms, clean_up }
import ./contour { Contour }
import ./mending { Mend, with_mend }

// The outline once a mend is made on the contour at `place`.
pub fn with_one_mend(contours: [Contour], place: Int, mend: Mend) -> List<Contour> {
  var mended: List<Contour> = contours
  mended[place] = with_mend(contours[place], mend)
  mended
}

// There's a cleanup for each contour.
pub fn clean_up_all(contours: [Contour], terms: Terms) -> List<Cleanup> {
  contours.map(it => clean_up(it, terms))
}
