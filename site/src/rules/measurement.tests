import ./fixtures { contour_of }
import ./point { point, to_length }
import ./profile { unroll }

// Counterclockwise round a box that's 100 wide and 60 high, from its bottom left corner.
const box = "M0 60 H100 V0 H0 Z"

fn reading(path_data: Str, a: F64, b: F64) -> Text {
  found = measure(unroll(contour_of(path_data)), to_length(a), to_length(b))
  crossing = if found.crosses_start { ", across the start" } else { "" }
  "{found.along / to_length(1.0)} along, {found.across.to_fixed(0)} apart, {found.turn.to_degrees().to_fixed(0)}°{crossing}"
}

test "a measurement across the start goes through the corner that's there" {
  expect reading(box, 290.0, 40.0) == "70 along, 50 apart, 90°, across the start"
}

test "swapping the cursors measures the other way round" {
  expect reading(box, 40.0, 290.0) == "250 along, 50 apart, 270°"
}

test "an open outline is measured between the cursors, in either order" {
  expect reading("M0 60 H100 V0 H0", 130.0, 60.0) == "70 along, 50 apart, 90°"
}

test "corners under the cursors aren't counted, even at the start" {
  expect reading(box, 100.0, 160.0) == "60 along, 60 apart, 0°"
  expect reading(box, 260.0, 0.0) == "60 along, 60 apart, 0°"
  expect reading(box, 70.0, 70.0) == "0 along, 0 apart, 0°"
}

test "a stretch is traced from end to end, through its corners" {
  points =
    trace_of(unroll(contour_of(box)), Stretch { from: to_length(50.0), to: to_length(130.0) })
  expect points.first() == point(50.0, 60.0) and points.last() == point(100.0, 30.0)
  expect points.has(point(100.0, 60.0))
}
