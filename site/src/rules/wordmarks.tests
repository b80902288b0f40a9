import ./point { to_units }
import ./survey { survey_of }
import ./tolerances { Tolerances }

fn faults(contours: [Contour]) -> List<Text> {
  survey = survey_of(contours, Tolerances {})
  accidents = survey.joints().filter(it => it.joint.verdict == :accident)
  accidents.map(it => "{it.joint.cause.name} at {it.joint.number}, {it.joint.angle()}")
    + survey.flat_spots().map(it => "flat spot on contour {it.contour}")
    + survey.mismatches()
      .map(
        it => "radius {to_units(it.rounding.radius).to_fixed(1)} for {to_units(it.usual).to_fixed(1)}"
      )
      .sorted()
}

test "Sondel has three kinks, a lump in its d, a flat top to its o, and two odd corners" {
  expect faults(Wordmark.sondel.contours()) == [
    "kink at 3, 2598", "kink at 11, 1301", "kink at 38, 3400", "jump at 61, 0",
    "flat spot on contour 1", "radius 17.8 for 20.0", "radius 22.5 for 20.0",
  ]
}

test "KELVIT has a bent stem, a doubled point and four odd corners" {
  expect faults(Wordmark.kelvit.contours()) == [
    "kink at 61, 1150", "stray at 93, 36870", "stray at 94, 36870",
    "radius 18.0 for 16.0", "radius 40.0 for 44.0", "radius 47.0 for 44.0", "radius 48.0 for 44.0",
  ]
}

test "luelle is open, and has a jump and two kinks" {
  expect Wordmark.luelle.contours().all(it => not it.is_closed)
  expect faults(Wordmark.luelle.contours())
    == ["jump at 7, 3", "kink at 10, 2895", "kink at 19, 1812"]
}

test "they're all found in the other direction too" {
  for wordmark in Wordmark.all {
    expect faults(wordmark.contours().map(it => it.reversed())) == faults(wordmark.contours())
  }
}
