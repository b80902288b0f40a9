// The list of things to look at before the outline is enlarged.
import ../rules/survey { Place, Survey }
import ../rules/wall { Wall }
import ./wording { fault_name, position_text }

pub type Kind = accident | flat | mismatch

pub data Finding { kind: Kind, title: Text, detail: Text, place: Place }

pub fn findings_of(survey: Survey, wall: Wall) -> List<Finding> {
  accidents = survey.joints().filter(it => it.joint.verdict == :accident).map(it => Finding {
    kind: :accident,
    title: fault_name(it.joint),
    detail: "Joint {it.joint.number}, at {position_text(it.node.at)}",
    place: it.place,
  })

  flat_spots = survey.flat_spots().map(it => Finding {
    kind: :flat,
    title: "Flat spot",
    detail: "{wall.length(survey.span(it))} long, at {position_text(survey.point_at(survey.middle(it)))}",
    place: survey.middle(it),
  })

  mismatches = survey.mismatches().map(it => {
    place = survey.middle(survey.region_of(it.rounding))
    Finding {
      kind: :mismatch,
      title: "Corner radius {difference_text(it.rounding.radius, it.usual)}",
      detail: "{wall.length(it.rounding.radius)}, not {wall.length(it.usual)}, at {position_text(survey.point_at(place))}",
      place,
    }
  })

  accidents + flat_spots + mismatches
}

fn difference_text(radius: Int, usual: Int) -> Text {
  percent = 100.0 * F64(radius - usual) / F64(max(usual, 1))
  "{percent.abs().to_fixed(0)}% too {if radius > usual { "wide" } else { "tight" }}"
}
