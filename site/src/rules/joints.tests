import ./fixtures { Doodle, Grid, contour_of, contours_of }
import ./point { step_at }

fn causes(path_data: Str, tolerances: Tolerances = Tolerances {}) -> List<Cause> {
  classify(contour_of(path_data), tolerances).map(it => it.cause)
}

// Two lines that meet at this many degrees off straight.
fn bent_by(degrees: F64) -> Text {
  "M0 0 H1000 l{700.0 * degrees.to_radians().cos()} {700.0 * degrees.to_radians().sin()}"
}

test "a closed contour has a joint at its start, and an open one has none at its ends" {
  expect causes("M0 0 H9 V9 H0 Z") == [:corner, :corner, :corner, :corner]
  expect causes("M0 0 H9 V9 H0") == [:corner, :corner]
  expect causes("M0 0 H9").is_empty()
  expect causes("M0 0 C90 0 0 90 0 0") == [:corner]
}

test "a break is smooth, a kink or a corner by its size, to either side" {
  side = each(1.0, -1.0)
  expect causes(bent_by(0.499 * side)) == [:flow]
  expect causes(bent_by(0.5 * side)) == [:kink]
  expect causes(bent_by(11.999 * side)) == [:kink]
  expect causes(bent_by(12.0 * side)) == [:corner]
  expect causes(bent_by(180.0 * side)) == [:corner]
}

test "a kink is measured properly where headings wrap round" {
  expect classify(contour_of("M0 10 l-1000 -10 l-1000 10"), Tolerances {})[0].angle() == 1146
}

test "the tolerances move the limits" {
  expect causes(bent_by(2.0), Tolerances { kink_from: 3000 }) == [:flow]
  expect causes(bent_by(8.0), Tolerances { corner_from: 6000 }) == [:corner]
}

test "a radius that drops to a quarter is a jump, and one that halves isn't" {
  expect causes("M0 0 A400 400 0 0 1 240 80 a100 100 0 0 1 20 140") == [:jump]
  expect causes("M0 0 A200 200 0 0 1 120 40 a100 100 0 0 1 20 140") == [:flow]
}

test "a line into an arc, a small rounding and an S-bend are all smooth" {
  expect causes("M0 0 H100 a20 20 0 0 1 20 20") == [:flow]
  expect causes("M0 0 a400 400 0 0 1 400 400 a20 20 0 0 1 -20 20") == [:flow]
  expect causes("M0 0 a50 50 0 0 1 50 50 a50 50 0 0 0 50 50") == [:flow]
}

test "both ends of a tiny line are stray points" {
  expect causes("M0 0 H500 l1 1 V500") == [:stray, :stray]
  expect causes("M0 0 H500 l9 9 V500") == [:corner, :corner]
}

// What each joint is called, with its break.
fn names(path_data: Str) -> List<Text> {
  classify(contour_of(path_data), Tolerances {}).map(it => "{it.cause.label}, {it.angle()}")
}

test "a handle that's under 1/100 of its curve can't hide a kink" {
  expect names("M0 0 H100 C{each("100.01", "102")} 0 200 10 300 90") == ["Tiny handle, 0"]
  expect names("M0 0 H100 C103 0 200 10 300 90") == ["Smooth, 0"]
  expect names("M0 0 H100 C100 0 200 10 300 90") == ["Kink, 5711"]
}

test "nor can it make a corner" {
  expect names("M0 0 H100 C100 0.01 200 0 300 90") == ["Tiny handle, 90000"]
  expect names("M0 0 H100 C99.9 0 150 0 200 0") == ["Tiny handle, 180000"]
}

test "a handle of exactly 1/100 isn't tiny" {
  expect causes("M0 0 H100 C101 0 101 49.5 101 99") == [:flow]
  expect causes("M0 0 H100 C100.999 0 101 49.5 101 99") == [:tiny_handle]
}

test "both of a joint's tiny handles are pulled in at once" {
  expect causes("M0 90 C0 10 99.99 0 100 0 C100.01 0 200 10 300 90") == [:tiny_handle]
  expect causes("M0 90 C0 -10 99.99 0 100 0 C100.01 0 200 10 300 90") == [:flow]
}

test "a joint that's an accident anyway keeps its own name" {
  expect causes("M0 0 H100 C101 0.05 200 0 300 90") == [:kink]
}

test "a tiny handle that makes no difference isn't flagged" {
  expect causes("M0 0 H100 C100 0.01 100 100 200 200") == [:corner]
  expect causes("M0 0 H100 C100.01 0 200 0 300 90") == [:flow]
}

test "a whisker on a closed contour is a hairpin, in either direction" {
  whiskered = contour_of("M0 0 H500 H498 V500 H0 Z")
  joints = classify(each(whiskered, whiskered.reversed()), Tolerances {})
  expect joints.sorted_by(it => it.number).map(it => "{it.cause.label}")
    == ["Corner", "Hairpin", "Corner", "Corner", "Corner"]
}

test "a hairpin breaks by 175° or more" {
  expect names("M0 0 H500 L400 8 V300 H0 Z")[1] == "Hairpin, 175426"
  expect names("M0 0 H500 L400 9 V300 H0 Z")[1] == "Corner, 174857"
  expect names("M0 0 H500 L400 8.7489 V300 H0 Z")[1] == "Hairpin, 175000"
  expect names("M0 0 H500 L400 8.7506 V300 H0 Z")[1] == "Corner, 174999"
}

test "an open contour has no hairpins" {
  expect causes("M0 0 H500 H498 V500") == [:corner, :corner]
}

test "a stray point comes before a hairpin, and a tiny handle after it" {
  expect causes("M0 0 H500 H499 V500 H0 Z") == [:corner, :stray, :stray, :corner, :corner]
  expect names("M0 0 H100 C99.9 0 150 0 200 0 V90 Z")[1] == "Hairpin, 180000"
}

test "a tiny handle can't pass a hairpin off as a corner" {
  stroke = "M0 0 H500 C500 0.01 450 0 400 50 V300"
  expect names("{stroke} Z")[1] == "Tiny handle, 90000" and names(stroke)[0] == "Corner, 90000"
}

test "a call wins over any geometry" {
  var contour = contour_of(bent_by(each(0.0, 3.0, 90.0)))
  chosen = each(Verdict.smooth, Verdict.corner, Verdict.accident)
  contour.nodes[1].call = chosen
  expect classify(contour, Tolerances {})[0].verdict == chosen
}

fn findings(contour: Contour) -> List<(Text, Text)> {
  joints = classify(contour, Tolerances {})
  joints.map(it => (contour.nodes[it.index].at.written(), "{it.cause.name}")).sorted()
}

test "an outline that's pasted backward gets the same findings" (doodle: Doodle) {
  for contour in contours_of(doodle.path_data()) {
    expect findings(contour_of(contour.reversed().path_data())) == findings(contour)
  }
}

// A handle that points a number of eighths round, and is up to 0.9% as long as its curve.
data Nudge { eighths: Grid, size: Grid }

fn Nudge.handle_for(self, curve: Curve) -> Point {
  step = step_at((45.0 * F64(@eighths)).to_radians()) * (curve.reach() * F64(@size) / 1000.0)
  (curve.start + step).rounded()
}

fn joint_at(contour: Contour, index: Int, tolerances: Tolerances) -> Joint {
  classify(contour, tolerances).first_where(it => it.index == index) else panic("it's a joint")
}

test "tiny handles leave a joint as it is without them, or else get it flagged" (
  doodle: Doodle,
  nudges: (Nudge, Nudge),
  tolerances: Tolerances,
) {
  for drawn in contours_of(doodle.path_data()) {
    for index, node in drawn.nodes {
      if not drawn.is_joint(index) { continue }

      var bare = copy drawn
      bare.nodes[index] = Node { ..node, handle_in: node.at, handle_out: node.at }
      (before, after) = (bare.curve_before(index), bare.curve_after(index))
      if before.reach() == 0.0 or after.reach() == 0.0 { continue }

      var nudged = copy bare
      nudged.nodes[index].handle_in = nudges.0.handle_for(before)
      nudged.nodes[index].handle_out = nudges.1.handle_for(after)
      (plain, found) = (joint_at(bare, index, tolerances), joint_at(nudged, index, tolerances))
      expect found.verdict == plain.verdict or found.verdict == :accident
      expect findings(contour_of(nudged.reversed().path_data()))
        == findings(contour_of(nudged.path_data()))
    }
  }
}
