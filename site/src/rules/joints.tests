import ./fixtures { Doodle, contour_of, contours_of }

fn causes(path_data: Str, tolerances: Tolerances = Tolerances {}) -> List<Cause> {
  classify(contour_of(path_data), tolerances).map(it => it.cause)
}

// Two lines that meet at this many degrees off straight.
fn bent_by(degrees: F64) -> Text {
  "M0 0 H1000 l{700.0 * degrees.to_radians().cos()} {700.0 * degrees.to_radians().sin()}"
}

test "a closed contour has a joint at its start, and an open one has none at its ends" {
  expect causes("M0 0 H9 V9 H0 Z") == [:corner, :corner, :corner, :corner]
  expect causes("M0 0 H9 V9 H0") == [:corner, :corner]
  expect causes("M0 0 H9").is_empty()
  expect causes("M0 0 C90 0 0 90 0 0") == [:corner]
}

test "a break is smooth, a kink or a corner by its size, to either side" {
  side = each(1.0, -1.0)
  expect causes(bent_by(0.499 * side)) == [:flow]
  expect causes(bent_by(0.5 * side)) == [:kink]
  expect causes(bent_by(11.999 * side)) == [:kink]
  expect causes(bent_by(12.0 * side)) == [:corner]
  expect causes(bent_by(180.0 * side)) == [:corner]
}

test "a kink is measured properly where headings wrap round" {
  expect classify(contour_of("M0 10 l-1000 -10 l-1000 10"), Tolerances {})[0].angle() == 1146
}

test "the tolerances move the limits" {
  expect causes(bent_by(2.0), Tolerances { kink_from: 3000 }) == [:flow]
  expect causes(bent_by(8.0), Tolerances { corner_from: 6000 }) == [:corner]
}

test "a radius that drops to a quarter is a jump, and one that halves isn't" {
  expect causes("M0 0 A400 400 0 0 1 240 80 a100 100 0 0 1 20 140") == [:jump]
  expect causes("M0 0 A200 200 0 0 1 120 40 a100 100 0 0 1 20 140") == [:flow]
}

test "a line into an arc, a small rounding and an S-bend are all smooth" {
  expect causes("M0 0 H100 a20 20 0 0 1 20 20") == [:flow]
  expect causes("M0 0 a400 400 0 0 1 400 400 a20 20 0 0 1 -20 20") == [:flow]
  expect causes("M0 0 a50 50 0 0 1 50 50 a50 50 0 0 0 50 50") == [:flow]
}

test "both ends of a tiny line are stray points" {
  expect causes("M0 0 H500 l1 1 V500") == [:stray, :stray]
  expect causes("M0 0 H500 l9 9 V500") == [:corner, :corner]
}

// What each joint is called, with its break.
fn names(path_data: Str) -> List<Text> {
  classify(contour_of(path_data), Tolerances {}).map(it => "{it.cause.label}, {it.angle()}")
}

test "a handle that's under 1/100 of its curve can't hide a kink" {
  expect names("M0 0 H100 C{each("100.01", "102")} 0 200 10 300 90") == ["Tiny handle, 0"]
  expect names("M0 0 H100 C103 0 200 10 300 90") == ["Smooth, 0"]
  expect names("M0 0 H100 C100 0 200 10 300 90") == ["Kink, 5711"]
}

test "nor can it make a corner" {
  expect names("M0 0 H100 C100 0.01 200 0 300 90") == ["Tiny handle, 90000"]
  expect names("M0 0 H100 C99.9 0 150 0 200 0") == ["Tiny handle, 180000"]
}

test "a tiny handle that makes no difference isn't flagged" {
  expect causes("M0 0 H100 C100 0.01 100 100 200 200") == [:corner]
  expect causes("M0 0 H100 C100.01 0 200 0 300 90") == [:flow]
}

test "an override wins over any geometry" {
  var contour = contour_of(bent_by(each(0.0, 3.0, 90.0)))
  chosen = each(Verdict.smooth, Verdict.corner, Verdict.accident)
  contour.nodes[1].override = chosen
  expect classify(contour, Tolerances {})[0].verdict == chosen
}

fn findings(contour: Contour) -> List<(Text, Text)> {
  joints = classify(contour, Tolerances {})
  joints.map(it => (contour.nodes[it.index].at.written(), "{it.cause.name}")).sorted()
}

test "an outline that's pasted backward gets the same findings" (doodle: Doodle) {
  for contour in contours_of(doodle.path_data()) {
    expect findings(contour_of(contour.reversed().path_data())) == findings(contour)
  }
}
