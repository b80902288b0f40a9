import ./contour { Contour }
import ./fixtures { contour_of }
import ./profile { unroll }

fn radii(contour: Contour) -> List<Text> {
  found = find_roundings(0, unroll(contour), Tolerances {})
  found.map(it => to_units(it.radius).to_fixed(1)).sorted()
}

// Its first corner is drawn in two halves, and the outline starts between them.
const box = """
  M 2.929 2.929 A10 10 0 0 1 10 0 H180 a20 20 0 0 1 20 20 V170 a30 30 0 0 1 -30 30
  H0 V10 A10 10 0 0 1 2.929 2.929
  """

test "each rounded corner is found once, in either direction, even across the start" {
  expect radii(contour_of(box)) == ["10.0", "20.0", "30.0"]
  expect radii(contour_of(box).reversed()) == ["10.0", "20.0", "30.0"]
}

test "a rounding is found between a long curve and a line" {
  expect radii(contour_of("M0 0 a400 400 0 0 1 400 400 a20 20 0 0 1 -20 20 h-90")) == ["20.0"]
}

test "circles, round ends, and arcs that end at a corner or in the air aren't rounded corners" {
  path_data = each(
    "M0 0 a50 50 0 0 1 0 100 a50 50 0 0 1 0 -100",
    "M0 0 h200 a50 50 0 0 1 0 100 h-200",
    "M0 0 h200 a50 50 0 0 1 50 50 h-200",
    "M0 0 h200 a50 50 0 0 1 50 50",
  )
  expect radii(contour_of(path_data)).is_empty()
}
