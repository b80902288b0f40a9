// What the geometry says about two curves that meet.
//
// Each curve is measured as it leaves the joint, so neither one is "first". Reversing the outline
// only swaps the two, and every rule here treats them alike.
import ./contour { Verdict }
import ./curve { Curve }
import ./point { Length, Point, to_length }
import ./tolerances { Tolerances }

// Angles are in thousandths of a degree.
const half_turn = 180_000
type Heading = Int where -half_turn <= it <= half_turn

pub fn to_degrees(angle: Int) -> F64 { F64(angle) / 1000.0 }

// A curve's radius at the joint. It has none if its handle there is pulled in.
pub type Bend = straight | radius(Length) | undefined

// One curve, as it leaves a joint.
pub data Arm { heading: Heading, reach: Length, bend: Bend }

// The heading from one point of the screen to another.
spec fn bearing(from: Point, to: Point) -> Int {
  degrees = (-(to.y - from.y)).atan2(to.x - from.x).to_degrees()
  (degrees * 1000.0).round().to_int_clamped(-half_turn, half_turn)
}

pub fn arm_of(curve: Curve) -> Arm {
  // A line heads for its far end, and a curve for the first control point that's off the joint.
  claim result.heading == bearing(
    curve.start,
    if curve.is_straight() {
      curve.end
    } else if curve.start_handle != curve.start {
      curve.start_handle
    } else if curve.end_handle != curve.start {
      curve.end_handle
    } else {
      curve.end
    },
  )

  claim (result.bend == :straight) == curve.is_straight()

  degrees = curve.departure().heading().to_degrees()
  Arm {
    heading: (degrees * 1000.0).round().to_int_clamped(-half_turn, half_turn),
    reach: to_length(curve.reach()),
    bend: bend_of(curve),
  }
}

// The curve with its handle at the joint pulled in, if that's tiny.
pub fn without_tiny_handle(curve: Curve) -> Curve {
  is_tiny = to_length(curve.start.distance(curve.start_handle)) * 100 < to_length(curve.reach())
  if is_tiny { Curve { ..curve, start_handle: curve.start } } else { curve }
}

pub fn pulled_in_arm_of(curve: Curve) -> Arm { arm_of(without_tiny_handle(curve)) }

fn bend_of(curve: Curve) -> Bend {
  if curve.is_straight() { return :straight }
  bend = curve.bend(0.0) else return :undefined
  :radius(to_length(1.0 / max(bend.abs(), 1e-12)))
}

// How far the two arms are from pointing opposite ways.
pub fn break_between(a: Arm, b: Arm) -> Int {
  claim 0 <= result <= half_turn

  // Coming in along one arm, a turn of this much to the left or the right leads out along the
  // other.
  spec turn = (b.heading - (a.heading + half_turn)).floor_mod(2 * half_turn)
  claim result == min(turn, 2 * half_turn - turn)

  (half_turn - (a.heading - b.heading).abs()).abs()
}

pub table Cause | label: Str       | verdict: Verdict {
  flow          | "Smooth"         | :smooth
  corner        | "Corner"         | :corner
  kink          | "Kink"           | :accident
  jump          | "Curvature jump" | :accident
  stray         | "Stray point"    | :accident
  hairpin       | "Hairpin"        | :accident
  tiny_handle   | "Tiny handle"    | :accident
}

const hairpin_from = 175_000

// `is_closed` is true of the joint's contour. An open one has no hairpins, since a script retraces
// its strokes.
pub fn diagnose(a: Arm, b: Arm, is_closed: Bool, tolerances: Tolerances) -> Cause {
  spec angle = break_between(a, b)

  // It takes a second diagnosis, of the pulled-in arms, to find a tiny handle.
  claim result != :tiny_handle

  // A break that's big enough to see is never passed as smooth, and a slight one is never passed
  // as a corner.
  claim if angle >= tolerances.kink_from { result.verdict != :smooth }
  claim if angle < tolerances.corner_from { result.verdict != :corner }

  // Nor is the designer sent after a joint that has nothing wrong with it.
  claim if angle == 0 and a.bend == b.bend and a.reach == b.reach { result.verdict == :smooth }
  claim if angle >= tolerances.corner_from and a.reach == b.reach {
    result.verdict == :corner or result == :hairpin
  }

  // A stray point has a line on one side that's under 1/300 as long as the other side.
  spec shorter = if a.reach < b.reach { a } else { b }
  claim (result == :stray)
    == (shorter.bend == :straight and shorter.reach * 300 < max(a.reach, b.reach))

  // Any other joint at which a closed contour breaks by 175° or more is a hairpin.
  claim (result == :hairpin) == (is_closed and angle >= 175_000 and result != :stray)

  // Two curves that meet in line have a jump if their radii are too far apart, unless the tighter
  // one is a small rounding or is nearly flat.
  claim if result == :jump { a.bend is :radius(_) and b.bend is :radius(_) }
  claim if angle < tolerances.kink_from and a.bend is :radius(loose) and b.bend is :radius(tight) {
    is_abrupt = loose * 10 > tight * tolerances.jump_tenths
    is_excused = b.reach * 3 < a.reach or tight > b.reach * 4
    if tight <= loose { (result == :jump) == (is_abrupt and not is_excused) }
  }

  if is_stub(a, b) or is_stub(b, a) { return :stray }
  if is_closed and break_between(a, b) >= hairpin_from { return :hairpin }
  if break_between(a, b) >= tolerances.corner_from { return :corner }
  if break_between(a, b) >= tolerances.kink_from { return :kink }
  if tightens(a, b, tolerances) or tightens(b, a, tolerances) { :jump } else { :flow }
}

// A line this short beside its neighbor is a point that was doubled by mistake.
fn is_stub(arm: Arm, other: Arm) -> Bool {
  arm.bend == :straight and is_speck(arm.reach, other.reach)
}

fn is_speck(length: Length, neighbor: Length) -> Bool { length * 300 < neighbor }

// Whether two curves start so close together that a line between them would give a stray point.
pub fn is_tiny_gap(a: Curve, b: Curve) -> Bool {
  is_speck(to_length(a.start.distance(b.start)), max(to_length(a.reach()), to_length(b.reach())))
}

// Whether the radius drops abruptly from one curve to the other. A line that runs into a curve is
// how lettering is built, and so is a small rounding on a long curve, so those don't count. Nor
// does a jump between two curves that are both nearly flat.
fn tightens(from: Arm, to: Arm, tolerances: Tolerances) -> Bool {
  :radius(loose) = from.bend else return false
  :radius(tight) = to.bend else return false
  is_rounding = to.reach * 3 < from.reach
  is_nearly_flat = tight > to.reach * 4
  loose * 10 > tight * tolerances.jump_tenths and not is_rounding and not is_nearly_flat
}

pub proof fn order_makes_no_difference(a: Arm, b: Arm, is_closed: Bool, tolerances: Tolerances) {
  claim break_between(a, b) == break_between(b, a)
  claim diagnose(a, b, is_closed, tolerances) == diagnose(b, a, is_closed, tolerances)
}
