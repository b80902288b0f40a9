import ../fixtures { Export, terms }

test "Mend all begins with the tally's accidents, whichever direction is showing" (
  exports: (Export, Export),
) {
  set_time_limit(120s)
  contours = [exports.0.contour(), exports.1.contour()]
  at_first = mend_outline(contours, terms(each(0.5, 2.0, 100.0))).accidents_at_first()
  for shown in [contours, [contours[0].reversed(), contours[1].reversed()]] {
    expect at_first == survey_of(shown, Tolerances {}).count(:accident)
  }
}
