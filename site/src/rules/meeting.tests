// Checks a joint's break and radii against the curves as they're drawn, with none of the page's
// own geometry.
import ./fixtures { Doodle, contour_of, contours_of }
import ./joints { Joint, classify }
import ./point { Point, point, to_units }
import ./profile { unroll }
import ./tolerances { Tolerances }

// The ways to draw one side of a joint.
type Side = line | line_with_handles | cubic | pulled_in | quadratic | arc

// `bearing` is in thousandths of a degree. A side that bends has this radius at the joint.
data Leg { side: Side, bearing: Bearing, radius: Radius, bends_left: Bool }
type Bearing = Int where 0 <= it < 360_000
type Radius = Int where 50 <= it <= 2000

const joint_at = point(700.0, -300.0)

fn Leg.place(self, ahead: F64, aside: F64) -> Text {
  angle = (F64(@bearing) / 1000.0).to_radians()
  left = if @bends_left { aside } else { -aside }
  x = joint_at.x + ahead * angle.cos() + left * angle.sin()
  y = joint_at.y + ahead * angle.sin() - left * angle.cos()
  "{x.to_fixed(7)} {y.to_fixed(7)}"
}

// Its path data, going out from the joint or coming in to it.
fn Leg.path_data(self, is_outward: Bool) -> Text {
  radius = F64(@radius)
  (letter, steps): (Text, List<(F64, F64)>) = match @side {
    :line => ("L", [(300.0, 0.0)])
    :line_with_handles => ("C", [(70.0, 0.0), (240.0, 0.0), (300.0, 0.0)])
    :cubic => ("C", [(100.0, 0.0), (170.0, 15_000.0 / radius), (260.0, 150.0)])
    :pulled_in => ("C", [(0.0, 0.0), (170.0, 0.0), (260.0, 150.0)])
    :quadratic => ("Q", [(150.0, 0.0), (260.0, 45_000.0 / radius)])
    :arc => (
      "A {radius} {radius} 0 0 {if @bends_left == is_outward { 0 } else { 1 }}",
      [(0.28 * radius, 0.04 * radius)],
    )
  }

  points = [@place(0.0, 0.0)] + steps.map(((ahead, aside)) => @place(ahead, aside))
  if is_outward { return "{letter} {points[1..].join(" ")}" }
  "M {points[points.size - 1]} {letter} {points.reversed()[1..].join(" ")}"
}

fn Leg.is_measured_by(self, arm: Arm) -> Bool {
  match @side {
    :line | :line_with_handles => arm.bend == :straight
    :pulled_in => arm.bend == :undefined
    else => arm.bend is :radius(found) and (to_units(found) / F64(@radius)).is_near(1.0, 1e-3)
  }
}

test "a joint that's drawn with a known break and radii is measured as that" (
  first: Leg,
  drawn: Leg,
  is_to_left: Bool,
) {
  angle = each(0, 497, 503, 3000, 11_997, 12_003, 90_000, 135_000, 180_000)
  bearing = (first.bearing + 180_000 + (if is_to_left { -angle } else { angle })) % 360_000
  second = Leg { ..drawn, bearing }
  for (before, after) in [(first, second), (second, first)] {
    contour = contour_of("{before.path_data(false)} {after.path_data(true)}")
    joints = classify(contour, Tolerances {})
    joint =
      joints.first_where(it => contour.nodes[it.index].at == joint_at) else panic("the legs meet")
    expect (joint.angle() - angle).abs() <= 1
    expect before.is_measured_by(joint.before) and after.is_measured_by(joint.after)
    expect (joint.cause == :kink) == (500 <= angle < 12_000)

    // Two legs that lie on each other end in the same place, which closes the contour.
    is_hairpin = contour.is_closed and angle >= 175_000
    expect (joint.cause == :corner) == (angle >= 12_000 and not is_hairpin)
    expect (joint.cause == :hairpin) == is_hairpin
  }
}

// Where a pen is after going a share of the way through some control points, from the first one.
fn traced(controls: [Point], share: F64) -> Point {
  var points = controls.map(it => it - controls[0])
  while points.size > 1 {
    points = List.filled_by(points.size - 1, i => points[i] * (1.0 - share) + points[i + 1] * share)
  }

  points[0]
}

fn size_of(step: Point) -> F64 { step.x.hypot(step.y) }

// The angle between the pen's last step in and its first step out, by the sides of their triangle.
fn traced_break(before: [Point], after: [Point]) -> F64 {
  [back, ahead] = [before, after].map(it => traced(it, 1e-10)).map(it => it / size_of(it))[..]
    else panic("there are two")
  2.0 * size_of(ahead + back).atan2(size_of(ahead - back)).to_degrees()
}

// One over the radius of the circle through the pen's first three places.
fn traced_bend(controls: [Point]) -> F64 {
  (near, far) = (traced(controls, 1e-7), traced(controls, 2e-7))
  2.0 * (near.x * far.y - near.y * far.x).abs()
    / (size_of(near) * size_of(far) * size_of(far - near))
}

fn expect_as_traced(arm: Arm, controls: [Point]) {
  legs = [1, 2, 3].map(i => size_of(controls[i] - controls[i - 1]))
  expect to_units(arm.reach).is_near(legs[0] + legs[1] + legs[2], 1e-6)
  match arm.bend {
    :undefined => expect controls[1] == controls[0]
    :straight => expect controls[1] == controls[0] or traced_bend(controls) < 1e-6
    :radius(found) =>
      expect (1.0 / to_units(found)).is_near(traced_bend(controls), 1e-6 + 1e-3 / to_units(found))
  }
}

test "every joint of any drawing has the break and the radii that a pen would trace" (
  doodle: Doodle,
) {
  for contour in contours_of(doodle.path_data()) {
    (nodes, profile) = (contour.nodes, unroll(contour))
    for joint in classify(contour, Tolerances {}) {
      node = nodes[joint.index]
      previous = nodes[(joint.index - 1).floor_mod(nodes.size)]
      next = nodes[(joint.index + 1) % nodes.size]
      before = [node.at, node.handle_in, previous.handle_out, previous.at]
      after = [node.at, node.handle_out, next.handle_in, next.at]
      degrees = traced_break(before, after)
      expect (F64(joint.angle()) / 1000.0).is_near(degrees, 0.0011)
      expect_as_traced(joint.before, before)
      expect_as_traced(joint.after, after)

      // The graph and the cursors work the break out for themselves.
      expect profile.pieces[joint.index].entry_turn.abs().to_degrees().is_near(degrees, 0.0001)
    }
  }
}

test "a joint is a hairpin just if its contour is closed and a pen would turn 175° or more there" (
  doodle: Doodle,
  tolerances: Tolerances,
) {
  for contour in contours_of(doodle.path_data()) {
    for joint in classify(contour, tolerances) {
      if joint.cause == :stray { continue }

      (before, after) = (contour.curve_before(joint.index), contour.curve_after(joint.index))
      degrees = traced_break(before.points(), after.points())

      // A break is measured to a thousandth of a degree.
      if degrees.is_near(175.0, 0.0011) { continue }
      expect (joint.cause == :hairpin) == (contour.is_closed and degrees > 175.0)
    }
  }
}

fn breaks(path_data: Str) -> List<Int> {
  classify(contour_of(path_data), Tolerances {}).map(it => it.angle())
}

test "a curve that doubles back along its own line has the break that's drawn" {
  expect breaks("M0 50 Q0 0 50 0 C-40 0 90 0 100 0") == [180_000]
  expect breaks("M0 0 C0 0 200 0 100 0 H300") == [180_000]
  expect breaks("M0 0 C0 0 200 0 100 0 H50") == [0]
}

test "a handle that's within 1/5000 of a line's length is taken to be on it" {
  expect breaks("M-500 0 H0 C10 0.19 900 0 1000 0") == [0]
  expect breaks("M-500 0 H0 C10 0.21 900 0 1000 0") == [1203]
  expect breaks("M-500 0 H0 C-0.19 0 900 0 1000 0") == [0]
  expect breaks("M-500 0 H0 C-0.21 0 900 0 1000 0") == [180_000]
}
