// How the joints were sorted, and the list of things to look at.
import icons { Icon }
import ../drawing/camera { fitting }
import ../drawing/findings { Finding }
import ../rules/contour { Verdict }
import ../rules/survey { Place }
import ../state/commands
import ../state/desk
import ../state/loupe
import ../state/mend_all
import ./marks { JointIcon }

pub view FindingList() {
  <ul class="tally" aria-label="Joints">
    for verdict in Verdict.all {
      <li class={verdict.name}>
        <JointIcon verdict={verdict}/>
        {count_text(verdict, desk.survey.count(verdict))}
      </li>
    }
  </ul>
  <button class="small mend-all" on.click={mend_all.open()}>
    <Icon name={icons.wand_sparkles}/>"Mend all"
  </button>
  if desk.findings.is_empty() {
    <div class="all-clear">
      <Icon name={icons.circle_check}/>
      <p>
        <b>"Nothing to check."</b>
        " No accidents, flat spots or mismatched corners were found at these tolerances."
      </p>
    </div>
  }
  <ul class="findings">
    for i, finding in desk.findings key i row_height 52 {
      <li><Row finding={finding} is_current={loupe.row == i}/></li>
    }
  </ul>
}

fn count_text(verdict: Verdict, count: Int) -> Text {
  match verdict {
    :smooth => "{count.with_commas()} smooth"
    :corner => count.with_noun("corner", "corners")
    :accident => count.with_noun("accident", "accidents")
  }
}

view Row(finding: Finding, is_current: Bool) {
  <button
    class="plain finding {finding.kind.name}"
    aria-current={is_current}
    on.click={commands.show(finding.place, kind: finding.kind)}
  >
    <Locator place={finding.place}/>
    <span><b>{finding.title}</b><small>{finding.detail}</small></span>
  </button>
}

// The contour in miniature, with a dot at the place.
view Locator(place: Place) {
  strand = desk.survey.strands.get(place.contour) else return
  camera = fitting(strand.bounds, 30.0, 30.0)

  <svg viewBox="-20 -20 40 40" aria-hidden="true">
    <path d={camera.path(strand.contour)}/>
    <circle r="4" transform={camera.translation(desk.survey.point_at(place))}/>
  </svg>
}
