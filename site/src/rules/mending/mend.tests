import ../calls/setting { with_call }
import ../contour { Verdict }
import ../fixtures { Doodle, Export, contour_of, contours_of, doubled_corner }
import ../point { point }

fn mend(path_data: Str) -> Node? { mend_of(contour_of(path_data), 1, Tolerances {})?.node }

fn after_mending(contour: Contour, index: Int) -> Contour {
  with_mend(contour, mend_of(contour, index, Tolerances {}) else panic("not mended"))
}

fn numbers(contour: Contour) -> List<Int> { contour.nodes.map(it => it.number) }

test "a handle swings into line with a straight side, or with a level handle" {
  node = mend(each("M0 0 H100", "M0 90 C0 40 40 0 100 0") + " C160 3 200 40 200 90")
    else panic("not mended")
  expect node.at == point(100.0, 0.0) and node.handle_out == point(160.074953, 0.0)
}

test "two slanting handles meet halfway" {
  node = mend("M0 90 C0 40 40 2 100 0 C160 2 200 40 200 90") else panic("not mended")
  expect node.handle_in.y == 0.0 and node.handle_out.y == 0.0
}

test "a point between two lines moves onto the line through their ends" {
  expect mend("M0 0 L100 3 L200 0")?.at == point(100.0, 0.0)
}

test "a jump is evened out by sliding the point between its handles" {
  expect mend("M0 90 C0 40 40 0 130 0 C160 0 200 40 200 90")?.at == point(100.0, 0.0)
}

test "corners and smooth joints are left alone" {
  expect mend(each("M0 0 H9 V9", "M0 0 H9 H20")) is none
}

test "from either end of a stray line, the lower number stays and the outer handle follows" {
  after = after_mending(contour_of("M0 0 H100 l0.1 0.2 C150 10 200 50 200 90"), each(1, 2))
  expect numbers(after) == [1, 2, 4]
  expect after.curves() == contour_of("M0 0 H100 C149.9 9.8 200 50 200 90").curves()
}

test "a stray line that closes a contour is merged into its start" {
  after = after_mending(contour_of("M0 0 H100 V100 C50 100 0.1 50 0.1 0.2 Z"), each(0, 3))
  expect after == contour_of("M0 0 H100 V100 C50 100 0 49.8 0 0 Z")
}

test "a stray line at a loose end is removed too" {
  expect after_mending(contour_of("M0 0 H900 v1"), 1) == contour_of("M0 0 H900")
  after = after_mending(contour_of("M0 1 V0 H900"), 1)
  expect numbers(after) == [1, 3] and after.curves() == contour_of("M0 1 L900 0").curves()
}

test "a loop with a stray line becomes a loop with one point" {
  expect after_mending(contour_of("M0 0 C90 0 0.1 90 0.1 0 Z"), each(0, 1))
    == contour_of("M0 0 C90 0 0 90 0 0")
}

test "a line that's left with no length is a stray point, and can be mended in its turn" {
  once = after_mending(contour_of("M0 0 H600 V0.1 V0 L0 400 Z"), 1)
  expect [1, 2].map(it => cause_at(once, it, Tolerances {})) == [:stray, :stray]
  expect after_mending(once, 1).curves() == contour_of("M0 0 H600 L0 400 Z").curves()
}

test "a stray point has no mend if either end of its line has a call" {
  called = with_call(contour_of(doubled_corner), each(2, 3), each(Verdict.all))
  expect mend_of(called, each(1, 2), Tolerances {}) is none
}

test "a hairpin has no mend" { expect mend("M0 0 H500 H498 V500 H0 Z") is none }

test "a kink that would only become a tiny handle has no mend" {
  expect mend("M0 0 H100 C101 0.05 200 10 300 90") is none
}

test "a joint's tiny handles are pulled in, and its others are left" {
  at = point(100.0, 0.0)
  pulled = Node { number: 2, at, handle_in: at, handle_out: at }
  expect mend("M0 0 {each("H100", "C20 -9 99.9 0 100 0")} C100 1 200 10 300 90") == pulled
  expect mend("M0 0 C20 9 50 0 100 0 C100 1 200 10 300 90")
    == Node { ..pulled, handle_in: point(50.0, 0.0) }
}

test "a mend keeps the joint's number and call, and leaves a kink or a jump smooth" (
  doodle: Doodle,
) {
  tolerances = Tolerances { corner_from: 40_000 }
  var contours = contours_of(doodle.path_data())
  for edit contour in contours {
    for index in 0..contour.nodes.size {
      if not contour.is_joint(index) { continue }

      contour.nodes[index].call = :corner
      found = mend_of(contour, index, tolerances) else continue
      expect found.node.number == contour.nodes[index].number
      expect found.node.call == Verdict.corner
      now = cause_at(with_mend(contour, found), index, tolerances)
      was_tiny = cause_at(contour, index, tolerances) == :tiny_handle
      expect if was_tiny { now != :tiny_handle } else { now == :flow }
    }
  }
}

test "a mend comes out the same in the other direction" (export: Export) {
  contour = export.contour()
  for index in 0..contour.nodes.size {
    if not contour.is_joint(index) { continue }

    forward = mend_of(contour, index, Tolerances {})
    backward = mend_of(contour.reversed(), contour.mirror(index), Tolerances {})
    expect (forward is none) == (backward is none)
    if forward is some(a) and backward is some(b) {
      turned_back = with_mend(contour.reversed(), b).reversed()
      expect numbers(with_mend(contour, a)) == numbers(turned_back)
      expect a.node.at.distance(b.node.at) < 1e-5
      expect a.node.handle_in.distance(b.node.handle_out) < 1e-5
      expect a.node.handle_out.distance(b.node.handle_in) < 1e-5
    }
  }
}
