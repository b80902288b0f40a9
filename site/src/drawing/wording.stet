// How figures, findings, mends and pasted text are put into words.
import ../rules/joints { Joint }
import ../rules/lines { fault_at }
import ../rules/meeting { Arm, to_degrees }
import ../rules/mending/mended_outline { MendedOutline }
import ../rules/point { Point, to_units }
import ../rules/reading { Outcome, Reading }
import ../rules/wall { Wall, metric }

pub fn angle_text(joint: Joint) -> Text { degrees_text(joint.angle()) }

fn degrees_text(angle: Int) -> Text {
  degrees = to_degrees(angle)
  "{degrees.to_fixed(if degrees < 19.95 { 1 } else { 0 })}°"
}

// A few words for a joint that's flagged.
pub fn fault_name(joint: Joint) -> Text {
  match joint.cause {
    :kink => "Kink of {angle_text(joint)}"
    :jump | :stray | :hairpin | :tiny_handle => joint.cause.label
    :flow | :corner => "Flagged by you"
  }
}

// What the geometry says about a joint, whatever call the designer has made.
pub fn explanation(joint: Joint, wall: Wall) -> Text {
  match joint.cause {
    :flow => "The two sides meet in line, with nothing to catch the eye."
    :corner => "The outline turns {angle_text(joint)} here, which is enough to look deliberate."
    :kink => {
      drift = metric(1000.0 * to_degrees(joint.angle()).to_radians().sin())
      "A kink of {angle_text(joint)}, too slight to look deliberate. Its sides drift {drift} apart in a meter."
    }
    :jump => {
      radii = "{radius_text(joint.before, wall)} to {radius_text(joint.after, wall)}"
      "The sides meet in line, but the radius jumps from {radii}, which shows as a lump."
    }
    :stray => {
      length = wall.length(min(joint.before.reach, joint.after.reach))
      "A line only {length} long ends here. It's probably a point that was doubled."
    }
    :hairpin => "The outline turns {angle_text(joint)} here and runs back along itself, which leaves a whisker or a slit."
    :tiny_handle => {
      pulled_in = degrees_text(joint.pulled_in_angle)
      "A handle here is too short to see, yet it decides how the sides meet. With it pulled in, the break would be {pulled_in}."
    }
  }
}

// A move on the wall, given in millionths of a millimeter. A slight one isn't rounded to nothing.
pub fn move_text(gap: Int) -> Text {
  if to_units(gap) < 0.05 { "under 0.1 mm" } else { metric(to_units(gap)) }
}

// What a mend would do, given its size and the joints that it would turn into accidents.
pub fn mend_text(size: Int, new_accidents: [Int]) -> Text {
  moves = "Moves {move_text(size)}"
  match new_accidents {
    [] => "{moves}."
    [one] => "{moves}, and would make joint {one} an accident."
    else =>
      "{moves}, and would make joints {new_accidents.map(it => "{it}").join(" and ")} accidents."
  }
}

expect mend_text(40_000, []) == "Moves under 0.1 mm."

// What Mend all or a mended paste would do.
pub fn mend_all_text(mended: MendedOutline) -> Text {
  accidents = mended.accidents_at_first()
  if accidents == 0 { return "There are no accidents, so nothing would change." }

  of_all = "of the {accidents.with_noun("accident", "accidents")}"
  if not mended.has_mends() {
    those = if accidents == 1 {
      "The 1 accident"
    } else {
      "All {accidents.with_commas()} accidents"
    }

    return "Nothing would change. {those} would be left."
  }

  (left, furthest) = (mended.accidents_left(), mended.furthest_move())
  "{if left == 0 { "None" } else { left.with_commas() }} {of_all} would be left. The furthest that anything would move is {move_text(furthest)}."
}

// What was made of pasted text.
pub fn outcome_text(outcome: Outcome, pasted: Str) -> Text {
  match outcome {
    :blank => "Nothing you paste leaves this browser."
    :understood(reading) => reading_text(reading)
    :refused(problem) => match problem.at {
      some(at) => "Line {fault_at(at, pasted).line}: {problem.reason}"
      none => problem.reason
    }
  }
}

fn reading_text(reading: Reading) -> Text {
  closed = reading.contours.count(it => it.is_closed)
  curves = reading.contours.sum(it => Int(it.curves().size)).with_noun("curve", "curves")
  var said = "Found {curves} in {closed} closed and {reading.contours.size - closed} open contours."
  if reading.left_out > 0 {
    left_out = reading.left_out.with_noun("shape that isn't a path", "shapes that aren't paths")
    said.add(" Left out {left_out}. Convert shapes and text to outlines to check them too.")
  }

  if reading.misplaced > 0 {
    paths = reading.misplaced.with_noun("path", "paths")
    said.add(
      " {paths} may be out of place, since this page doesn't follow an inner SVG or a CSS transform. Check the preview."
    )
  }

  said
}

pub fn radius_text(arm: Arm, wall: Wall) -> Text {
  match arm.bend {
    :straight => "straight"
    :radius(radius) => if radius > arm.reach * 1000 { "straight" } else { wall.length(radius) }
    :undefined => "no handle"
  }
}

// A length in the drawing's own units, which is what the designer types into her editor.
pub fn units_text(units: F64) -> Text {
  (units.round_to(if units.abs() < 10.0 { 3 } else { 1 }) + 0.0).without_exponent()
}

pub fn position_text(at: Point) -> Text { "{units_text(at.x)}, {units_text(at.y)}" }
