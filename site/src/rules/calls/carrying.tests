import ../curve { Curve }
import ../fixtures { Doodle, Grid, contours_of, started_at }
import ../point { point, step_at }
import ../reading { write_outline }
import ./setting { with_call }

// The numbers of the nodes that have a call, once `revised` is pasted over `original`.
fn carried(original: Str, number: Int, revised: Str) -> List<Int> {
  earlier = contours_of(original).map(it => with_call(it, number, :smooth))
  nodes = carry_calls_over(contours_of(revised), earlier).flat_map(it => it.nodes)
  nodes.filter(it => it.call == Verdict.smooth).map(it => it.number)
}

test "a call follows its joint into an outline that's reversed or added to" {
  expect carried("M0 0 C1 0 2 1 3 3 L9 4 L9 9", 2, "M9 9 L9 4 L3 3 C2 1 1 0 0 0") == [3]
  expect carried("M0 0 H5 V5", 2, "M-4 -4 H-2 V0 H5 V5") == [4]
}

test "it's dropped when its joint has been redrawn" {
  expect carried("M0 0 C1 0 2 1 3 3 L9 4", 2, "M0 0 C1 0 2 2 3 3 L9 4").is_empty()
  expect carried("M0 0 C1 0 2 1 3 3 C4 5 6 6 9 6", 2, "M0 0 C1 0 2 1 3 4 C4 5 6 6 9 6").is_empty()
}

test "of two joints in one place, only the chosen one keeps it" {
  touching = "M0 0 H5 V5 Z M9 9 H5 V5 Z"
  expect carried(touching, 6, touching) == [6]
}

test "it stays with its own joint of the two, when they come in the other order" {
  expect carried("M0 0 L5 5 L9 9 V0 L5 5 L0 9 Z", 2, "M0 0 L0 9 L5 5 L9 0 V9 L5 5 Z") == [6]
  expect carried("M0 0 H5 V5 Z M9 9 H5 V5 Z", 6, "M9 9 H5 V5 Z M0 0 H5 V5 Z") == [3]
}

test "or when one of the two is removed or added" {
  expect carried("M0 0 H5 V5 Z M9 9 H5 V5 Z", 6, "M9 9 H5 V5 Z") == [3]
  expect carried("M0 0 H5 V5 Z M9 9 H5 V5 Z", 3, "M9 9 H5 V5 Z").is_empty()
  expect carried("M9 9 H5 V5 Z", 3, "M0 0 H5 V5 Z M9 9 H5 V5 Z") == [6]
}

test "it doesn't pass to the other of the two, when that one takes on its break" {
  expect carried("M0 0 H5 V5 M9 0 H5 L2 3", 2, "M0 0 H5 L9 4 M9 0 H5 V-5").is_empty()
}

test "two whose curves have all changed are told apart by their breaks" {
  expect carried("M0 0 H5 V5 M9 0 H5 L2 3", 2, "M8 0 H5 L1 4 M1 0 H5 V6") == [5]
}

test "a loose end in the same place doesn't take it" {
  expect carried("M0 0 H5 V5", 2, "M9 9 L5 0 M1 0 H5 V5") == [4]
}

// Each joint's point, handles and neighbors, in no particular order or direction, and its call.
fn calls(contours: [Contour]) -> List<(List<Text>, Text)> {
  var found = List<(List<Text>, Text)>()
  for contour in contours {
    for index, node in contour.nodes {
      if not contour.is_joint(index) { continue }
      sides = [contour.curve_before(index), contour.curve_after(index)]
      found.push(
        (
          sides.map(it => it.points().map(at => at.written()).join(" ")).sorted(),
          "{node.call?.name else "auto"}",
        )
      )
    }
  }

  found.sorted()
}

test "pasting the same shapes keeps every call, in any order or direction, from any start" (
  doodles: [(Doodle, Bool, Grid); 3],
  choices: [Verdict?; 7],
) {
  var earlier = contours_of(doodles.map(it => it.0.path_data()).join(" "))
  for edit contour in earlier {
    for edit node in contour.nodes { node.call = choices[node.number % 7] }
  }

  redrawn = List.filled_by(earlier.size, i => {
    (_, is_reversed, start) = doodles[i % 3]
    contour = if is_reversed { earlier[i].reversed() } else { earlier[i] }
    if contour.is_closed { started_at(contour, start % contour.nodes.size) } else { contour }
  })

  pasted = contours_of(write_outline(redrawn.reversed()))
  expect calls(carry_calls_over(pasted, earlier)) == calls(earlier)
}

// The sides that can turn while the joint's point and handles stay put.
type Side = line | pulled_in

// It leaves the origin at this many degrees.
fn Side.curve(self, degrees: F64, length: F64) -> Curve {
  (origin, ahead) = (point(0.0, 0.0), step_at(degrees.to_radians()) * length)
  end = if self == :line { ahead } else { ahead + step_at(degrees.to_radians() + 1.0) * length }
  Curve { start: origin, start_handle: origin, end_handle: ahead, end }
}

fn two_sides(sides: (Side, Side), bearing: F64, angle: F64, length: F64) -> Text {
  curves = [
    sides.0.curve(bearing + 180.0, 100.0).reversed(),
    sides.1.curve(bearing + angle, length),
  ]
  curves.map(curve => curve.points().map(it => it.rounded().written()).join(" ")).join("\n")
}

type Degrees = Int where 0 <= it < 360
type Break = Int where 9 <= it <= 170

test "a call is kept just if the break has changed by 0.1° at most, however the sides have moved" (
  sides: (Side, Side),
  bearings: (Degrees, Degrees),
  angle: Break,
  length: Grid,
) {
  change = each(0.0, 0.097, -0.097, 0.103, -0.103, 8.0, -8.0)
  original = two_sides(sides, F64(bearings.0), F64(angle), 100.0)
  revised = two_sides(sides, F64(bearings.1), F64(angle) + change, 50.0 + 20.0 * F64(length))
  expect carried(original, 2, revised).has(2) == (change.abs() < 0.1)
}
