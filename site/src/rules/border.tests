import ./fixtures { Doodle, contour_of }

fn border(path_data: Str) -> Border { border_of(contour_of(path_data)) }

fn circle(x: F64, radius: F64) -> Border {
  border(
    "M{x + radius} 0 A{radius} {radius} 0 0 1 {x - radius} 0 A{radius} {radius} 0 0 1 {x + radius} 0"
  )
}

test "a bar across the gap of a U isn't inside it, though all its corners are" {
  u = border(
    each("M0 0 H100 V200 H101 V0 H300 V300 H0 Z", "M0 0 H100 l99 200 h1 L101 0 H300 V300 H0 Z")
  )
  expect not border("M10 50 H290 V80 H10 Z").lies_in(u)
  expect border("M10 250 H290 V280 H10 Z").lies_in(u)
}

test "it's the curve that has to be inside, and not its points or its handles" {
  box = border("M0 0 H100 V100 H0 Z")
  expect border("M10 70 C10 -20 90 -20 90 70 Z").lies_in(box)
  expect not border("M10 70 C10 -25 90 -25 90 70 Z").lies_in(box)
}

test "a circle that touches another from within is inside, until it pokes out by a hair" {
  outer = circle(0.0, 300.0)
  expect circle(199.99, 100.0).lies_in(outer) and not circle(199.99, 100.0).touches(outer)
  expect circle(200.0, 100.0).lies_in(outer) and circle(200.0, 100.0).touches(outer)
  expect not circle(200.01, 100.0).lies_in(outer)
}

test "a hairline ring isn't a circle and its copy" {
  expect circle(0.0, 299.99).lies_in(circle(0.0, 300.0))
  expect not circle(0.0, 299.99).is_copy_of(circle(0.0, 300.0))
}

test "a copy may start elsewhere, run backward or have an extra point" {
  arch = border("M0 0 C0 80 80 80 80 0 Z")
  expect border("M80 0 C80 80 0 80 0 0 Z").is_copy_of(arch)
  expect border("M0 0 C0 40 20 60 40 60 C60 60 80 40 80 0 H7 Z").is_copy_of(arch)
}

test "a contour can cross itself within one curve, or at one of its points" {
  expect border("M0 0 C150 100 -50 100 100 0 Z").touches_itself()
  expect border("M0 0 L5 5 L9 9 V0 L5 5 L0 9 Z").touches_itself()
  expect not border("M0 0 C90 0 0 90 0 0").touches_itself()
  expect not circle(0.0, 50.0).touches_itself()
}

test "a contour's sense is the way that it goes round what's inside it" {
  drop = contour_of(each("M0 0 C90 0 0 90 0 0", "M0 0 C90 0 40 40 0 30 Z", "M0 0 H90 L0 90 Z"))
  inside = Point { x: 15.0, y: 15.0 }
  expect (border_of(drop).sense(), border_of(drop).winding(inside)) == (-1, -1)
  expect (border_of(drop.reversed()).sense(), border_of(drop.reversed()).winding(inside)) == (1, 1)
}

test "any closed contour is a copy of itself run backward" (doodle: Doodle) {
  contour = contour_of(Doodle { ..doodle, is_closed: true }.path_data())
  expect border_of(contour).is_copy_of(border_of(contour.reversed()))
}

test "a copy may be off by about a millionth of its size, and no more" {
  expect circle(0.0005, 300.0).is_copy_of(circle(0.0, 300.0))
  expect not circle(0.002, 300.0).is_copy_of(circle(0.0, 300.0))
}
