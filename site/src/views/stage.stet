// The whole wordmark, with its faults ringed.
import ../drawing/camera { fitting }
import ../state/desk

const width = 1000.0
const height = 400.0
const margin = 50.0

pub live camera = fitting(desk.survey.bounds, width - 2.0 * margin, height - 2.0 * margin)

pub view Stage() {
  <svg
    class="stage"
    viewBox="{-width / 2.0} {-height / 2.0} {width} {height}"
    role="img"
    aria-label="The whole outline"
  >
    <path class="letters" d={@camera.paths(desk.contours, true)}/>
    <path class="strokes" d={@camera.paths(desk.contours, false)}/>
    <Rings/>
  </svg>
}

view Rings() {
  live survey = desk.survey

  for i, spot in @survey.flat_spots() key i {
    <circle
      class="ring flat"
      r="13"
      transform={@camera.translation(@survey.point_at(@survey.middle(spot)))}
    />
  }
  for i, odd in @survey.mismatches() key i {
    middle = @survey.middle(@survey.region_of(odd.rounding))
    <circle class="ring mismatch" r="13" transform={@camera.translation(@survey.point_at(middle))}/>
  }
  for found in desk.joints if found.joint.verdict == :accident key found.joint.number {
    <circle class="ring accident" r="13" transform={@camera.translation(found.node.at)}/>
  }
}
