import math { pi, tau }
import ./contour { Contour }
import ./fixtures { Grid, Spot, Track, contour_of, started_at }
import ./point { point, to_length, to_units }
import ./profile { unroll }

// Counterclockwise round a box that's 100 wide and 60 high, from its bottom left corner.
const box = "M0 60 H100 V0 H0 Z"

fn reading(path_data: Str, a: F64, b: F64) -> Text {
  found = measure(unroll(contour_of(path_data)), to_length(a), to_length(b))
  crossing = if found.crosses_start { ", across the start" } else { "" }
  "{found.along / to_length(1.0)} along, {found.across.to_fixed(0)} apart, {found.turn.to_degrees().to_fixed(0)}°{crossing}"
}

test "a measurement across the start goes through the corner that's there" {
  expect reading(box, 290.0, 40.0) == "70 along, 50 apart, 90°, across the start"
}

test "swapping the cursors measures the other way round" {
  expect reading(box, 40.0, 290.0) == "250 along, 50 apart, 270°"
}

test "an open outline is measured between the cursors, in either order" {
  expect reading("M0 60 H100 V0 H0", 130.0, 60.0) == "70 along, 50 apart, 90°"
}

test "corners under the cursors aren't counted, even at the start" {
  expect reading(box, 100.0, 160.0) == "60 along, 60 apart, 0°"
  expect reading(box, 260.0, 0.0) == "60 along, 60 apart, 0°"
  expect reading(box, 70.0, 70.0) == "0 along, 0 apart, 0°"
}

test "a stretch is traced from end to end, through its corners" {
  points =
    trace_of(unroll(contour_of(box)), Stretch { from: to_length(50.0), to: to_length(130.0) })
  expect points.first() == point(50.0, 60.0) and points.last() == point(100.0, 30.0)
  expect points.has(point(100.0, 60.0))
}

// The points that a pen passes, in tiny steps, on its way forward from one node to another.
fn walk(contour: Contour, from: Int, to: Int) -> List<Point> {
  curves = contour.curves()
  passed = if from <= to { curves[from..to] + [] } else { curves[from..] + curves[..to] }
  var points: List<Point> = [contour.nodes[from].at]
  for curve in passed {
    // It slows down at each end, so that it arrives and leaves in the curve's exact direction.
    for step in 1..=500 {
      points.push(curve.at(0.5 - 0.5 * (pi * F64(step) / 500.0).cos()))
    }
  }

  points
}

// A hairpin is as much to the left as to the right, so a turn through one has no set sign.
fn is_same_turn(a: F64, b: F64, has_hairpin: Bool, slack: F64) -> Bool {
  laps = if has_hairpin { ((a - b) / tau).round() } else { 0.0 }
  (a - laps * tau).is_near(b, slack)
}

fn has_hairpin(profile: Profile) -> Bool {
  profile.pieces.any(it => it.entry_turn.abs() > pi - 1e-4)
}

test "between any two joints, the cursors read what a pen would cover" (
  track: Track,
  first: Grid,
  second: Grid,
) {
  contour = Track { ..track, is_closed: true }.contour()
  (profile, from, to) = (unroll(contour), first % contour.nodes.size, second % contour.nodes.size)
  found = measure(profile, profile.stop(from), profile.stop(to))

  points = walk(contour, from, to)
  var length = 0.0, turn = 0.0
  for i in 1..points.size {
    length += points[i].distance(points[i - 1])
    if i > 1 {
      turn += (points[i - 1] - points[i - 2]).turn_to(points[i] - points[i - 1])
    }
  }

  expect to_units(found.along).is_near(length, length * 1e-4)
  expect found.across.is_near(contour.nodes[from].at.distance(contour.nodes[to].at), 1e-6)
  expect is_same_turn(found.turn, turn, has_hairpin(profile), 1e-3)
  expect found.crosses_start == (0 < to < from)
}

test "any two places read the same from another start, and with the outline reversed" (
  track: Track,
  first: u8,
  second: u8,
  start: Grid,
) {
  contour = Track { ..track, is_closed: true }.contour()
  profile = unroll(contour)
  (ruler, index) = (profile.ruler(), start % contour.nodes.size)
  (a, b) = (profile.length * first / 256, profile.length * second / 256)
  found = measure(profile, a, b)

  shift = profile.stop(index)
  moved =
    measure(unroll(started_at(contour, index)), ruler.place(a - shift), ruler.place(b - shift))
  expect moved.along == found.along and moved.across == found.across
  expect moved.turn.is_near(found.turn, 1e-9)

  back = measure(unroll(contour.reversed()), ruler.mirror(b), ruler.mirror(a))
  expect back.along == found.along and back.across.is_near(found.across, 1e-6)
  expect is_same_turn(-back.turn, found.turn, has_hairpin(profile), 1e-6)
}

test "a cursor part of the way along a curve is that far round it" {
  circle = "M100 0 A100 100 0 0 0 -100 0 A100 100 0 0 0 100 0"
  expect reading(circle, 100.0 * tau * 11.0 / 12.0, 100.0 * tau / 12.0)
    == "104 along, 100 apart, 60°, across the start"
}

// Its ends are 100 apart, and it goes out to 300.7, back to -200.7 and on to 100.
test "a curve that runs back and forth along its own line is as long as all of that" {
  profile = unroll(contour_of("M0 0 C1000 0 -900 0 100 0"))
  expect to_units(measure(profile, 0, profile.length).along).is_near(1102.8, 1.0)
}

test "any curve is as long as a pen finds it, even with its handles in line" (
  controls: [Spot; 3],
  start: Spot,
) {
  squash = each(1, 0)
  places = controls.map(it => "{it.x * 10} {it.y * 10 * squash}").join(" ")
  contour = contour_of("M-50 -50 L{start.x * 10} {start.y * 10 * squash} C{places} L200 200")
  points = walk(contour, 0, contour.nodes.size - 1)
  length = List.filled_by(points.size - 1, i => points[i].distance(points[i + 1])).sum(it => it)
  profile = unroll(contour)
  expect to_units(measure(profile, 0, profile.length).along).is_near(length, 0.2)
}
