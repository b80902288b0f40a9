import ../rules/fixtures { contour_of }
import ../rules/profile { unroll }

// A circle's bend is 1/0.7 of its typical one, so its teeth are 10 × asinh(1/0.7) = 11.5 long.
test "a circle's teeth stand outside it, in the color of the way that it bends" {
  clockwise = contour_of("M100 0 A100 100 0 0 1 -100 0 A100 100 0 0 1 100 0")
  is_reversed = each(false, true)
  circle = if is_reversed { clockwise.reversed() } else { clockwise }
  comb = comb_of(unroll(circle), Camera { center: point(0.0, 0.0), scale: 1.0 }, 10.0, 500.0)
  expect comb.right.is_empty() == is_reversed and comb.left.is_empty() != is_reversed

  for tip in comb.tips[1..].replace("M", "L").split('L') {
    (x, y) = tip.cut(' ')
    expect point(x.to_float() else 0.0, (y else "").to_float() else 0.0)
      .length()
      .is_near(111.5, 0.3)
  }
}
