import random
import ../calls/setting { with_call }
import ../contour { Verdict }
import ../fixtures {
  Export, contour_of, doubled_corner, shaky_line, slight_and_plain_kinks, speck_before_kink, terms,
  two_kinks,
}
import ../joints { classify }
import ../point { point, to_units }
import ./mended_outline { mend_outline }

fn faults(contour: Contour) -> List<Text> {
  accidents = classify(contour, Tolerances {}).filter(it => it.verdict == :accident)
  accidents.map(it => "{it.cause.name} at {it.number}")
}

fn left(contour: Contour, allowance: F64) -> List<Text> {
  faults(mend_contour(contour, terms(allowance)).contour)
}

fn is_untouched(contour: Contour, allowance: F64) -> Bool {
  mend_contour(contour, terms(allowance)).contour == contour
}

fn millimeters(mended: MendedContour) -> F64 { to_units(mended.furthest_move()).round_to(1) }

test "a stray line is removed, unless either of its ends has a call" {
  contour = contour_of(doubled_corner)
  expect mend_contour(contour, terms(2.0)).contour.nodes.map(it => it.number) == [1, 2, 4, 5]
  expect is_untouched(with_call(contour, each(2, 3), each(Verdict.all)), 100.0)
}

test "a move of exactly the allowance is allowed" {
  contour = contour_of("M0 0 H100 H100.15 V400 H600")
  expect left(contour, 1.5) == [] and is_untouched(contour, 1.499)
}

test "a hairpin is left" {
  expect is_untouched(contour_of("M0 0 H500 H498 V500 H0 Z"), 100.0)
}

test "a kink is mended if the allowance covers it at the wall's scale, and it has no call" {
  contour = contour_of(slight_and_plain_kinks)
  expect is_untouched(contour, 1.0)
  expect left(contour, 2.0) == ["kink at 4"] and left(contour, 40.0) == []
  expect faults(mend_contour(contour, terms(1.0, millimeters_per_unit: 5.0)).contour)
    == ["kink at 4"]

  called = mend_contour(with_call(contour, 2, Verdict.accident), terms(40.0)).contour
  expect faults(called) == ["kink at 2"] and called.nodes[1].handle_out == point(110.0, 0.15)
}

test "a handle's moves are measured from where it began" {
  contour = contour_of(speck_before_kink)
  (merged, both) = (mend_contour(contour, terms(2.0)), mend_contour(contour, terms(2.5)))
  expect faults(merged.contour) == ["kink at 2"] and millimeters(merged) == 1.5
  expect faults(both.contour) == [] and millimeters(both) == 2.1

  // A second one measures from the outline as it then is.
  expect left(merged.contour, 2.0) == []
}

// Merging moves joint 3 by 1.5 mm, and mending the kink would take it 1.5 mm further.
test "so are those of a point that's been merged" {
  contour = contour_of("M0 0 L10 0.15 V0.3 L70 0 H600")
  expect left(contour, 2.0) == ["kink at 2"] and left(contour, 3.1) == []
}

test "a smooth joint isn't made a kink, and one with a call keeps its break" {
  expect is_untouched(contour_of("M0 0 H200 L400 5 L600 10"), 50.0)
  slighter = contour_of("M0 0 H200 L400 2 L600 4")
  expect left(slighter, 50.0) == []
  expect is_untouched(with_call(slighter, 3, Verdict.smooth), 50.0)
}

// Each of the two mends alone changes joint 3's break by 0.07°.
test "a called joint's break is measured from what it was at first" {
  contour = with_call(contour_of("M0 0.25 L25 0 H200 V200 L199.75 225"), 3, Verdict.corner)
  expect faults(contour) == ["kink at 2", "kink at 4"]
  expect left(contour, 10.0) == ["kink at 4"]
}

test "one kink isn't widened to mend another" { expect is_untouched(contour_of(two_kinks), 100.0) }

// The kink's mend has a size of 2.5 mm, and the tiny handle's of 20 mm.
test "nor is a tiny handle made a kink" {
  contour = contour_of("M0 -0.5 L20 0 H40 C42 0 300 30 600 90")
  expect faults(contour) == ["kink at 2", "tiny_handle at 3"]
  expect is_untouched(contour, 5.0)
}

// A slow model, from README.md's rules for Mend all. It follows each point and handle by its node's
// number, judges the whole contour after each try, and starts from the top after each mend. Only
// the shape of a single mend is taken from the code.
type Part = point | handle_in | handle_out
data Tracer { began_at: Point, number: Int, part: Part }
data Model { contour: Contour, tracers: List<Tracer> }

fn model_of(contour: Contour) -> Model {
  tracers = contour.nodes.flat_map(node => [
    Tracer { began_at: node.at, number: node.number, part: :point },
    Tracer { began_at: node.handle_in, number: node.number, part: :handle_in },
    Tracer { began_at: node.handle_out, number: node.number, part: :handle_out },
  ])

  Model { contour, tracers }
}

fn Model.furthest(self) -> F64 {
  var furthest = 0.0
  for tracer in @tracers {
    node = @contour.nodes.first_where(it => it.number == tracer.number) else panic("it's lost")
    now = match tracer.part {
      :point => node.at
      :handle_in => node.handle_in
      :handle_out => node.handle_out
    }

    furthest = max(furthest, tracer.began_at.distance(now) * 10.0)
  }

  furthest.round_to(6)
}

fn Model.after(self, mend: Mend) -> Model {
  (first, last) = (@contour.nodes[mend.first].number, @contour.nodes[mend.last].number)
  var tracers = copy @tracers
  if first != last {
    tracers.retain(it => (it.number, it.part) != (first, :handle_out))
    tracers.retain(it => (it.number, it.part) != (last, :handle_in))
    for edit tracer in tracers {
      if tracer.number == max(first, last) { tracer.number = min(first, last) }
    }
  }

  Model { contour: with_mend(@contour, mend), tracers }
}

fn joint_numbered(contour: Contour, number: Int) -> Joint {
  classify(contour, Tolerances {}).first_where(it => it.number == number) else panic("it's gone")
}

fn Model.next(self, original: Contour, allowance: F64) -> Model? {
  joints = classify(@contour, Tolerances {})
  accidents = joints.filter(it => it.verdict == :accident)
  for accident in accidents.sorted_by(it => (it.cause != :stray, it.number)) {
    mend = mend_of(@contour, accident.index, Tolerances {}) else continue
    after = @after(mend)
    keeps_calls = original.nodes.filter(it => it.call is not none).all(node => {
      (was, now) =
        (joint_numbered(original, node.number), joint_numbered(after.contour, node.number))
      after.contour.nodes.has(node) and (now.angle() - was.angle()).abs() <= 100
    })

    spoils = joints.filter(it => it.index != mend.first and it.index != mend.last).any(was => {
      now = joint_numbered(after.contour, was.number)
      is_cured = was.verdict == :accident and now.verdict == :smooth
      is_wider = [was.cause, now.cause].has(:kink) and now.angle() > was.angle() + 100
      is_wider or (now.verdict != was.verdict and not is_cured)
    })

    if after.furthest() <= allowance and keeps_calls and not spoils { return after }
  }

  none
}

fn expect_as_modeled(original: Contour) {
  for allowance in [0.1, 1.0, 2.0, 10.0, 100.0] {
    var model = model_of(original)
    while model.next(original, allowance) is some(after) { model = after }

    // A lone contour is always ink, so none of its mends is taken back.
    outline = mend_outline([original], terms(allowance))
    mended = outline.by_contour[0]
    expect mended.contour == model.contour
    expect to_units(mended.furthest_move()) == model.furthest()
    expect outline.accidents_left() == faults(model.contour).size
    points = model.tracers.filter(it => it.part == :point)
    expect List.filled_by(points.size, i => mended.contour.nodes[mended.new_index(i)].number)
      == points.map(it => it.number)
  }
}

test "it makes the mends that a slow model makes" (export: Export) {
  set_time_limit(120s)
  expect_as_modeled(export.contour())
}

// Here one mend often allows another that was refused before.
test "and does so along a shaky line with clusters of specks" {
  set_time_limit(120s)
  var dice = random.new(u64(each(0..150)))
  var contour = contour_of(shaky_line(edit dice))
  called = dice.below(28)
  if contour.is_joint(called) { contour.nodes[called].call = Verdict.all[dice.below(3)] }
  expect_as_modeled(contour)
}
