// Explains the place that the loupe is on, and lets the designer make her call on a joint.
import icons { Icon }
import ../drawing/wording {
  angle_text, explanation, mend_text, position_text, radius_text, units_text,
}
import ../rules/contour { Contour, Verdict }
import ../rules/mending/mend { Mend }
import ../rules/mending/mend_effects { new_accidents, size_of }
import ../rules/point { to_units }
import ../rules/survey { PlacedJoint }
import ../state/commands
import ../state/desk
import ../state/loupe
import ../state/settings
import ./marks { JointIcon }

pub view Inspector() {
  <section class="panel inspector" aria-label="This place">
    if loupe.joint is some(found) { <JointDetails found={found}/> } else { <PlaceDetails/> }
    <div class="steps">
      <button
        class="icon small ghost"
        aria-label="Previous joint"
        data-tip="Previous joint"
        disabled={loupe.strand.joints.is_empty()}
        on.click={loupe.step_to_joint(is_forward: false)}
      >
        <Icon name={icons.chevron_left}/>
      </button>
      <button
        class="icon small ghost"
        aria-label="Next joint"
        data-tip="Next joint"
        disabled={loupe.strand.joints.is_empty()}
        on.click={loupe.step_to_joint(is_forward: true)}
      >
        <Icon name={icons.chevron_right}/>
      </button>
    </div>
  </section>
}

view JointDetails(found: PlacedJoint) {
  live joint = found.joint

  <header>
    <h2>"Joint {@joint.number}"</h2>
    <span class="verdict {@joint.verdict.name}" role="status">
      <JointIcon verdict={@joint.verdict}/>{@joint.verdict.label}
    </span>
  </header>
  <p class="explanation">
    if found.node.call is not none { <b>"Your call. "</b>"What the page saw: " }
    {explanation(@joint, desk.wall)}
    if commands.mend_on_offer is some(mend) {
      <MendOffer mend={mend} contour={desk.as_drawn[found.place.contour]}/>
    }
  </p>
  <OtherTopics topics={topics_at_loupe()}/>
  <dl>
    <div><dt>"Break"</dt><dd>{angle_text(@joint)}</dd></div>
    <div><dt>"Radius in"</dt><dd>{radius_text(@joint.before, desk.wall)}</dd></div>
    <div><dt>"Radius out"</dt><dd>{radius_text(@joint.after, desk.wall)}</dd></div>
    <div><dt>"x, y"</dt><dd>{position_text(found.node.at)}</dd></div>
  </dl>
  <Choices chosen={found.node.call}/>
}

view MendOffer(mend: Mend, contour: Contour) {
  live size = size_of(mend, contour, desk.wall)

  <span class="offer">
    if commands.once_mended is none {
      <span>
        "No mend is offered, since it would turn a shape into a hole, or a hole into a shape."
      </span>
    } else {
      // A mend can uncover another, which a double click or a held Enter mustn't go on to make.
      <button
        class="small"
        aria-describedby="mend-effects"
        on.click={if event.click_count <= 1 { commands.mend() }}
        on.keydown={if event.repeat and event.key == "Enter" { event.prevent_default() }}
      >
        <Icon name={icons.spline}/>"Mend it"
      </button>
      <span id="mend-effects">
        {mend_text(@size, new_accidents(mend, contour, settings.tolerances))}
      </span>
    }
  </span>
}

view Choices(chosen: Verdict?) {
  <div class="choices">
    <span id="your-call">"Your call"</span>
    <div class="segmented" role="group" aria-labelledby="your-call">
      <button aria-pressed={chosen is none} on.click={commands.call(none)}>"Auto"</button>
      for verdict in Verdict.all {
        <button aria-pressed={chosen == verdict} on.click={commands.call(verdict)}>
          {verdict.word}
        </button>
      }
    </div>
  </div>
}

view PlaceDetails() {
  live pose = loupe.strand.profile.pose(loupe.place.distance)
  live topics = topics_at_loupe()
  live topic = @topics.first() else plain_topic

  <header><h2>{@topic.title}</h2></header>
  <p class="explanation">{@topic.explanation}</p>
  if @topics.size > 1 { <OtherTopics topics={@topics[1..]}/> }
  <dl>
    <div><dt>"From the start"</dt><dd>{desk.wall.length(loupe.place.distance)}</dd></div>
    <div>
      <dt>"Radius"</dt>
      <dd>
        if @pose.bend.abs() < 1e-12 { "straight" } else { {desk.wall.size(1.0 / @pose.bend.abs())} }
      </dd>
    </div>
    <div><dt>"x, y"</dt><dd>{position_text(@pose.at)}</dd></div>
  </dl>
}

data Topic { title: Text, explanation: Text }

const plain_topic = Topic {
  title: "On the outline",
  explanation: "Choose a joint on the graph or the drawing to see how it's classified, or to overrule that.",
}

// The flat spots and rounded corners that the loupe is in. It may be in both, and on a joint too.
fn topics_at_loupe() -> List<Topic> {
  (survey, wall) = (desk.survey, desk.wall)
  var topics = survey.flat_spots().filter(it => survey.covers(it, loupe.place)).map(spot => Topic {
    title: "Flat spot",
    explanation: "The bend slackens for {wall.length(survey.span(spot))} and then picks up again, which shows as a dent in a round shape.",
  })

  for family in survey.families {
    corner = family.roundings.first_where(it => survey.covers(survey.region_of(it), loupe.place))
      else continue
    radius = "Its mean radius is {wall.length(corner.radius)} ({units_text(to_units(corner.radius))} units)"
    if not family.is_odd(corner) {
      topics.push(Topic { title: "Rounded corner", explanation: "{radius}." })
      continue
    }

    usual = "{wall.length(family.usual)} ({units_text(to_units(family.usual))} units)"
    topics.push(Topic {
      title: "Mismatched corner",
      explanation: "{radius}, where the usual one in its group is {usual}.",
    })
  }

  topics
}

view OtherTopics(topics: [Topic]) {
  for i, topic in topics key i {
    <p class="explanation"><b>"{topic.title}. "</b>{topic.explanation}</p>
  }
}
