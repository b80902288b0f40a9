// The symbols for joints. Each verdict has a shape as well as a color.
import ../rules/contour { Verdict }

pub view JointMark(verdict: Verdict) {
  match verdict {
    :smooth => <circle class="mark smooth" r="3.5"/>
    :corner => <rect class="mark corner" x="-4" y="-4" width="8" height="8"/>
    :accident => <path class="mark accident" d="M0 -7L7 0L0 7L-7 0Z"/>
  }
}

// The same symbol, to go beside text.
pub view JointIcon(verdict: Verdict) {
  <svg class="joint-icon" viewBox="-8 -8 16 16" aria-hidden="true">
    <JointMark verdict={verdict}/>
  </svg>
}
