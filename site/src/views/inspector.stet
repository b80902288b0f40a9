// Explains the place that the loupe is on, and lets the designer overrule a joint's verdict.
import icons { Icon }
import ../drawing/wording { angle_text, explanation, position_text, radius_text, units_text }
import ../rules/contour { Verdict }
import ../rules/point { to_units }
import ../rules/survey { PlacedJoint }
import ../state/commands
import ../state/desk
import ../state/loupe
import ./marks { JointIcon }

pub view Inspector() {
  <section class="panel inspector" aria-label="This place">
    if loupe.joint is some(found) { <JointDetails found={found}/> } else { <PlaceDetails/> }
    <div class="steps">
      <button
        class="icon small ghost"
        aria-label="Previous joint"
        data-tip="Previous joint"
        disabled={loupe.strand.joints.is_empty()}
        on.click={loupe.step_to_joint(is_forward: false)}
      >
        <Icon name={icons.chevron_left}/>
      </button>
      <button
        class="icon small ghost"
        aria-label="Next joint"
        data-tip="Next joint"
        disabled={loupe.strand.joints.is_empty()}
        on.click={loupe.step_to_joint(is_forward: true)}
      >
        <Icon name={icons.chevron_right}/>
      </button>
    </div>
  </section>
}

view JointDetails(found: PlacedJoint) {
  live joint = found.joint

  <header>
    <h2>"Joint {@joint.number}"</h2>
    <span class="verdict {@joint.verdict.name}" role="status">
      <JointIcon verdict={@joint.verdict}/>{@joint.verdict.label}
    </span>
  </header>
  <p class="explanation">
    if found.node.override is not none { <b>"Your call. "</b>"What the page saw: " }
    {explanation(@joint, desk.wall)}
    if commands.mend_on_offer is not none {
      <button class="small" on.click={commands.mend()}><Icon name={icons.spline}/>"Mend it"</button>
    }
  </p>
  <dl>
    <div><dt>"Break"</dt><dd>{angle_text(@joint)}</dd></div>
    <div><dt>"Radius in"</dt><dd>{radius_text(@joint.before, desk.wall)}</dd></div>
    <div><dt>"Radius out"</dt><dd>{radius_text(@joint.after, desk.wall)}</dd></div>
    <div><dt>"x, y"</dt><dd>{position_text(found.node.at)}</dd></div>
  </dl>
  <Choices chosen={found.node.override}/>
}

view Choices(chosen: Verdict?) {
  <div class="choices">
    <span id="your-call">"Your call"</span>
    <div class="segmented" role="group" aria-labelledby="your-call">
      <button aria-pressed={chosen is none} on.click={commands.decide(none)}>"Auto"</button>
      for verdict in Verdict.all {
        <button aria-pressed={chosen == verdict} on.click={commands.decide(verdict)}>
          {verdict.word}
        </button>
      }
    </div>
  </div>
}

view PlaceDetails() {
  live pose = loupe.strand.profile.pose(loupe.place.distance)
  live topic = topic_at_loupe()

  <header><h2>{@topic.title}</h2></header>
  <p class="explanation">{@topic.explanation}</p>
  <dl>
    <div><dt>"From the start"</dt><dd>{desk.wall.length(loupe.place.distance)}</dd></div>
    <div>
      <dt>"Radius"</dt>
      <dd>
        if @pose.bend.abs() < 1e-12 { "straight" } else { {desk.wall.size(1.0 / @pose.bend.abs())} }
      </dd>
    </div>
    <div><dt>"x, y"</dt><dd>{position_text(@pose.at)}</dd></div>
  </dl>
}

data Topic { title: Text, explanation: Text }

fn topic_at_loupe() -> Topic {
  (survey, wall) = (desk.survey, desk.wall)
  if survey.flat_spots().first_where(it => survey.covers(it, loupe.place)) is some(spot) {
    length = wall.length(survey.span(spot))
    return Topic {
      title: "Flat spot",
      explanation: "The bend slackens for {length} and then picks up again, which shows as a dent in a round shape.",
    }
  }

  for family in survey.families {
    corner = family.roundings.first_where(it => survey.covers(survey.region_of(it), loupe.place))
      else continue
    radius = "Its mean radius is {wall.length(corner.radius)} ({units_text(to_units(corner.radius))} units)"
    if not family.is_odd(corner) {
      return Topic { title: "Rounded corner", explanation: "{radius}." }
    }

    usual = "{wall.length(family.usual)} ({units_text(to_units(family.usual))} units)"
    return Topic {
      title: "Mismatched corner",
      explanation: "{radius}, where the usual one in its group is {usual}.",
    }
  }

  Topic {
    title: "On the outline",
    explanation: "Choose a joint on the graph or the drawing to see how it's classified, or to overrule that.",
  }
}
