import ../calls/setting { with_call }
import ../contour { Verdict }
import ../fixtures { Export, contours_of, doubled_corner, speck_before_kink, terms }
import ../joints { classify }
import ../reading { write_outline }
import ../survey { survey_of }
import ../tolerances { Tolerances }
import ./mended_outline { mend_outline }

fn pasted_over(earlier: [Contour], text: Str, allowance: F64 = 2.0) -> MendedOutline {
  mend_paste(contours_of(text), earlier, terms(allowance))
}

fn called(contours: [Contour], number: Int, verdict: Verdict) -> List<Contour> {
  contours.map(it => with_call(it, number, verdict))
}

fn figures(paste: MendedOutline) -> Text {
  "{paste.accidents_left()} of {paste.accidents_at_first()}"
}

test "every contour is mended, and a merged joint leaves a gap in the numbers" {
  paste = pasted_over([], "{doubled_corner} M100 100 H200 V200 H199.9 H100 Z")
  expect paste.contours.map(contour => contour.nodes.map(it => it.number))
    == [[1, 2, 4, 5], [6, 7, 8, 10]]
  expect figures(paste) == "0 of 4"
}

test "a joint that brings its call along is neither moved nor merged" {
  (text, number) = each(("M0 0 H100 C110 0.15 200 100 600 100", 2), (doubled_corner, 3))
  earlier = called(contours_of(text), number, each(Verdict.all))
  expect pasted_over([], text).contours[0].path_data() != earlier[0].path_data()
  expect pasted_over(earlier, text).contours == earlier
}

test "a call on a mended joint comes back when it's mended in the same way, and is counted" {
  (verdict, said) = each((Verdict.smooth, "0 of 2"), (Verdict.accident, "1 of 2"))
  earlier = called(pasted_over([], speck_before_kink).contours, 2, verdict)
  again = pasted_over(earlier, speck_before_kink)
  expect again.contours == earlier and figures(again) == said
}

test "in an outline that has no origin, it holds a speck whose end has the same point, handles and break as it's pasted" {
  again = pasted_over(called(pasted_over([], doubled_corner).contours, 2, :corner), doubled_corner)
  expect again.contours == called(contours_of(doubled_corner), 2, :corner)
    and figures(again) == "1 of 1"
}

test "it lapses if the joint is mended in another way" {
  earlier = called(pasted_over([], speck_before_kink).contours, 2, :corner)
  expect pasted_over(earlier, speck_before_kink, allowance: 2.5).contours
    == pasted_over([], speck_before_kink, allowance: 2.5).contours
}

// Mending the kink at joint 2 changes the corner on each side of it by 0.4°.
test "no more accidents are left than it began with, even if calls of Accident come back" {
  text = "M0 0 L20 0.15 L40 0 V600 H0 Z"
  first = pasted_over([], text)
  expect figures(first) == "0 of 1"
  expect figures(pasted_over(called(called(first.contours, 1, :accident), 3, :accident), text))
    == "2 of 3"
}

test "of two joints in one place, only the one that had the call gets it back" {
  text = "{speck_before_kink} {speck_before_kink}"
  earlier = called(pasted_over([], text).contours, each(2, 6), :smooth)
  expect pasted_over(earlier, text).contours == earlier
}

// Joint 7 brings its call along. Once its speck is gone, joint 2 is more like the called one.
test "a call isn't handed on a second time, to another joint in the same place" {
  earlier = called(contours_of("M0 0 H100 V400"), 2, :smooth)
  paste = pasted_over(earlier, "M0 0 H100 L100.1 0.1 L100 400 L500 400 M0 0 H100 V300")
  expect paste.contours[0].nodes.map(it => it.number) == [1, 2, 4, 5]
  calls = paste.contours.flat_map(it => it.nodes).filter(it => it.call is not none)
  expect calls.map(it => it.number) == [7]
}

test "over the outline as it was exported, it's a plain paste and then Mend all" (
  exports: (Export, Export),
) {
  set_time_limit(120s)
  allowance = each(0.5, 2.0, 100.0)
  earlier = [exports.0.contour(), exports.1.contour()]
  plain = carry_calls_over(contours_of(write_outline(earlier)), earlier)
  paste = pasted_over(earlier, write_outline(earlier), allowance: allowance)
  expect paste.contours == mend_outline(plain, terms(allowance)).contours
  expect paste.accidents_at_first() == survey_of(plain, Tolerances {}).count(:accident)
}

test "whichever joint she calls after one paste, the next keeps the call, and counts truly" (
  export: Export,
  choice: u8,
  verdict: Verdict,
) {
  set_time_limit(120s)
  (text, allowance) = (export.contour().path_data(), each(0.5, 2.0, 100.0))
  first = pasted_over([], text, allowance: allowance).contours
  joints = classify(first[0], Tolerances {})
  joint = joints.get(Int(choice) % max(joints.size, 1)) else return
  again = pasted_over(called(first, joint.number, verdict), text, allowance: allowance)
  calls = again.contours[0].nodes.filter(it => it.call is not none)
  expect calls.map(it => (it.at, it.call)) == [(first[0].nodes[joint.index].at, some(verdict))]
  expect again.accidents_left() == survey_of(again.contours, Tolerances {}).count(:accident)
  expect again.accidents_left() <= again.accidents_at_first()
}
