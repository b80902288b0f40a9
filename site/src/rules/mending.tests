import ./contour { Verdict }
import ./fixtures { Doodle, contour_of, contours_of }
import ./point { point }

fn mend(path_data: Str) -> Node? { mended(contour_of(path_data), 1, Tolerances {}) }

test "a handle swings into line with a straight side, or with a level handle" {
  node = mend(each("M0 0 H100", "M0 90 C0 40 40 0 100 0") + " C160 3 200 40 200 90")
    else panic("not mended")
  expect node.at == point(100.0, 0.0) and node.handle_out == point(160.074953, 0.0)
}

test "two slanting handles meet halfway" {
  node = mend("M0 90 C0 40 40 2 100 0 C160 2 200 40 200 90") else panic("not mended")
  expect node.handle_in.y == 0.0 and node.handle_out.y == 0.0
}

test "a point between two lines moves onto the line through their ends" {
  expect mend("M0 0 L100 3 L200 0")?.at == point(100.0, 0.0)
}

test "a jump is evened out by sliding the point between its handles" {
  expect mend("M0 90 C0 40 40 0 130 0 C160 0 200 40 200 90")?.at == point(100.0, 0.0)
}

test "corners, smooth joints and stray points are left alone" {
  expect mend(each("M0 0 H9 V9", "M0 0 H9 H20", "M0 0 H900 v1")) is none
}

test "a hairpin has no mend" { expect mend("M0 0 H500 H498 V500 H0 Z") is none }

test "a kink that would only become a tiny handle has no mend" {
  expect mend("M0 0 H100 C101 0.05 200 10 300 90") is none
}

test "a joint's tiny handles are pulled in, and its others are left" {
  at = point(100.0, 0.0)
  pulled = Node { number: 2, at, handle_in: at, handle_out: at }
  expect mend("M0 0 {each("H100", "C20 -9 99.9 0 100 0")} C100 1 200 10 300 90") == pulled
  expect mend("M0 0 C20 9 50 0 100 0 C100 1 200 10 300 90")
    == Node { ..pulled, handle_in: point(50.0, 0.0) }
}

test "a mend keeps the joint's number and override, and leaves a kink or a jump smooth" (
  doodle: Doodle,
) {
  tolerances = Tolerances { corner_from: 40_000 }
  var contours = contours_of(doodle.path_data())
  for edit contour in contours {
    for index in 0..contour.nodes.size {
      if not contour.is_joint(index) { continue }

      contour.nodes[index].override = :corner
      node = mended(contour, index, tolerances) else continue
      expect node.number == contour.nodes[index].number and node.override == Verdict.corner
      now = cause_at(with_node(contour, node), index, tolerances)
      was_tiny = cause_at(contour, index, tolerances) == :tiny_handle
      expect if was_tiny { now != :tiny_handle } else { now == :flow }
    }
  }
}
