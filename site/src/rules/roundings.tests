import ./contour { Contour }
import ./fixtures { Move, contour_of, driven, sharp_in }
import ./profile { unroll }
import ./tolerances { Tolerances }

fn radii(contour: Contour) -> List<Text> {
  found = find_roundings(0, unroll(contour), sharp_in(contour))
  found.map(it => to_units(it.radius).to_fixed(1)).sorted()
}

// Its first corner is drawn in two halves, and the outline starts between them.
const box = """
  M 2.929 2.929 A10 10 0 0 1 10 0 H180 a20 20 0 0 1 20 20 V170 a30 30 0 0 1 -30 30
  H0 V10 A10 10 0 0 1 2.929 2.929
  """

test "each rounded corner is found once, in either direction, even across the start" {
  expect radii(contour_of(box)) == ["10.0", "20.0", "30.0"]
  expect radii(contour_of(box).reversed()) == ["10.0", "20.0", "30.0"]
}

test "a rounding is found between a long curve and a line" {
  expect radii(contour_of("M0 0 a400 400 0 0 1 400 400 a20 20 0 0 1 -20 20 h-90")) == ["20.0"]
}

test "circles, round ends, and arcs that end at a corner or in the air aren't rounded corners" {
  path_data = each(
    "M0 0 a50 50 0 0 1 0 100 a50 50 0 0 1 0 -100",
    "M0 0 h200 a50 50 0 0 1 0 100 h-200",
    "M0 0 h200 a50 50 0 0 1 50 50 h-200",
    "M0 0 h200 a50 50 0 0 1 50 50",
  )
  expect radii(contour_of(path_data)).is_empty()
}

fn between_lines(moves: [Move]) -> Contour {
  driven([Move.ahead(200.0)] + moves + [Move.ahead(200.0)])
}

test "a rounded corner turns from 25° to 170°, to either side" {
  side = each(1.0, -1.0)
  found = [24.9, 25.1, 169.9, 170.1].map(it => radii(between_lines([:round(20.0, it * side)])).size)
  expect found == [0, 1, 1, 0]
}

test "it's over 3 times as tight as both its sides" {
  (before, after, count) = each((61.0, 61.0, 1), (59.0, 61.0, 0), (61.0, 59.0, 0))
  contour = driven([:round(before, 40.0), :round(20.0, 90.0), :round(after, 40.0)])
  expect radii(contour).size == count
}

test "a run that changes sides isn't one corner" {
  expect radii(between_lines([:round(20.0, 90.0), :round(20.0, 30.0)])) == ["20.0"]
  expect radii(between_lines([:round(20.0, 90.0), :round(20.0, -30.0)])).is_empty()
}

test "a kink doesn't hide a rounded corner, unless the tolerances make it a corner" {
  contour = between_lines([:pivot(8.0), :round(20.0, 90.0)])
  profile = unroll(contour)
  expect find_roundings(0, profile, sharp_in(contour)).size == 1
  expect find_roundings(0, profile, sharp_in(contour, Tolerances { corner_from: 8000 })).is_empty()
}
