// The list of things to look at before the outline is enlarged.
import ../rules/survey { Place, Survey }
import ../rules/wall { Wall }
import ./wording { fault_name, position_text }

pub type Kind = accident | flat | mismatch

pub data Finding { kind: Kind, title: Text, detail: Text, place: Place }

pub fn findings_of(survey: Survey, wall: Wall) -> List<Finding> {
  // It lists each joint whose verdict is accident once, and no other joint.
  spec flagged =
    survey.strands.flat_map(it => it.joints).filter(it => it.joint.verdict == :accident)
  claim is_permutation(
    result.filter(it => it.kind == :accident).map(it => it.place),
    flagged.map(it => it.place),
  )

  // So it agrees with the tally, and leaves out no flat spot or mismatched corner.
  claim result.count(it => it.kind == :accident) == survey.count(:accident)
  claim result.count(it => it.kind == :flat) == survey.flat_spots().size
  claim result.count(it => it.kind == :mismatch) == survey.mismatches().size

  accidents = survey.joints().filter(it => it.joint.verdict == :accident).map(it => Finding {
    kind: :accident,
    title: fault_name(it.joint),
    detail: "Joint {it.joint.number}, at {position_text(it.node.at)}",
    place: it.place,
  })

  flat_spots = survey.flat_spots().map(it => Finding {
    kind: :flat,
    title: "Flat spot",
    detail: "{wall.length(survey.span(it))} long, at {position_text(survey.point_at(survey.middle(it)))}",
    place: survey.middle(it),
  })

  mismatches = survey.mismatches().map(it => {
    place = survey.middle(survey.region_of(it.rounding))
    Finding {
      kind: :mismatch,
      title: "Corner radius {difference_text(it.rounding.radius, it.usual)}",
      detail: "{wall.length(it.rounding.radius)}, not {wall.length(it.usual)}, at {position_text(survey.point_at(place))}",
      place,
    }
  })

  // The three kinds don't mix, and the accidents are the flagged joints in order of their numbers.
  spec sorted = survey.joints().filter(it => it.joint.verdict == :accident)
  prove every it in accidents { it.kind == :accident }
  prove every it in flat_spots { it.kind == :flat }
  prove every it in mismatches { it.kind == :mismatch }
  prove accidents.map(it => it.place) == sorted.map(it => it.place)
  proof permutation_filter(
    survey.joints(),
    survey.strands.flat_map(it => it.joints),
    it => it.joint.verdict == :accident,
  )
  proof permutation_map(sorted, flagged, it => it.place)
  prove (accidents + flat_spots + mismatches).filter(it => it.kind == :accident) == accidents
  prove (accidents + flat_spots + mismatches).filter(it => it.kind == :flat) == flat_spots
  prove (accidents + flat_spots + mismatches).filter(it => it.kind == :mismatch) == mismatches
  prove accidents.size == survey.count(:accident)
  accidents + flat_spots + mismatches
}

fn difference_text(radius: Int, usual: Int) -> Text {
  percent = 100.0 * F64(radius - usual) / F64(max(usual, 1))
  "{percent.abs().to_fixed(0)}% too {if radius > usual { "wide" } else { "tight" }}"
}
