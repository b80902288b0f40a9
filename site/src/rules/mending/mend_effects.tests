import ../calls/setting { with_call }
import ../contour { Verdict }
import ../fixtures { Export, contour_of, doubled_corner }
import ../joints { classify }
import ../point { to_units }
import ./mend { mend_of }

const usual = Tolerances {}

fn mend_at(contour: Contour, index: Int) -> Mend {
  mend_of(contour, index, usual) else panic("not mended")
}

fn millimeters(path_data: Str, index: Int, millimeters_per_unit: F64 = 10.0) -> F64 {
  contour = contour_of(path_data)
  to_units(size_of(mend_at(contour, index), contour, Wall { millimeters_per_unit })).round_to(2)
}

test "a mend's size is its furthest move, whether that's a merged point's, a handle's or a point's" {
  expect millimeters(doubled_corner, each(1, 2)) == 1.0
  expect millimeters("M0 0 H100 C100 0.01 200 0 300 90", 1, millimeters_per_unit: 20.0) == 0.2
  expect millimeters("M0 0 C50 40 90 0.15 100 0 H600", 1) == 1.5
  expect millimeters("M0 0 H200 L400 5 L600 10", 1) == 25.0
}

test "a joint with a call never becomes an accident" {
  contour = with_call(contour_of("M0 0 H200 L400 5 L600 10"), 3, each(Verdict.all))
  expect new_accidents(mend_at(contour, 1), contour, usual) == []
}

test "the new accidents are those that judging the whole contour again finds" (export: Export) {
  contour = export.contour()
  before = classify(contour, usual)
  for joint in before {
    mend = mend_of(contour, joint.index, usual) else continue
    passed = before.filter(it => it.verdict != :accident and it.number != mend.node.number)
    flagged = classify(with_mend(contour, mend), usual).filter(it => it.verdict == :accident)
    expect new_accidents(mend, contour, usual)
      == flagged.map(it => it.number).filter(number => passed.any(it => it.number == number))
  }
}
