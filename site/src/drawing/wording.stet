// How figures and findings are put into words.
import ../rules/joints { Joint }
import ../rules/meeting { to_degrees }

pub fn angle_text(joint: Joint) -> Text {
  degrees = to_degrees(joint.angle())
  "{degrees.to_fixed(if degrees < 19.95 { 1 } else { 0 })}°"
}

// A few words for a joint that's flagged.
pub fn fault_name(joint: Joint) -> Text {
  match joint.cause {
    :kink => "Kink of {angle_text(joint)}"
    :jump | :stray => joint.cause.label
    :flow | :corner => "Flagged by you"
  }
}
