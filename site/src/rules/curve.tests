import ./point { point }

// The parabola y = x² / 100 from its vertex. Its radius there is 50, and it bends down the screen.
const parabola = quadratic(point(0.0, 0.0), point(50.0, 0.0), point(100.0, 100.0))

test "a parabola has the curvature that calculus gives it" {
  expect (parabola.bend(0.0) else 0.0).is_near(-1.0 / 50.0, 1e-12)
  expect (parabola.bend(1.0) else 0.0).is_near(-0.02 / 5.0.pow(1.5), 1e-12)
  expect parabola.at(0.5).distance(point(50.0, 25.0)) < 1e-9
}

test "a bend to the right is one to the left on the way back" {
  expect (parabola.reversed().bend(1.0) else 0.0).is_near(1.0 / 50.0, 1e-12)
}

test "a line doesn't bend, even if it's written with handles" {
  plain = line(point(0.0, 0.0), point(300.0, 100.0))
  handled = Curve { ..plain, start_handle: point(100.0, 33.33), end_handle: point(200.0, 66.67) }
  expect plain.bend(0.0) == 0.0 and handled.bend(0.0) == 0.0
  expect handled.departure() == point(300.0, 100.0)
}

test "a curve whose handle is pulled in sets off toward the other handle" {
  curve = Curve { ..parabola, start_handle: parabola.start, end_handle: point(80.0, 10.0) }
  expect curve.departure() == point(80.0, 10.0) and curve.bend(0.0) is none
  expect curve.arrival() == point(20.0, 90.0)
}

test "a loop that ends where it starts isn't straight" {
  loop_curve = Curve { ..parabola, end: parabola.start }
  expect not loop_curve.is_straight()
}
