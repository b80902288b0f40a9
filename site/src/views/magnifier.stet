// The outline close up, with its comb, its joints and their handles.
import extra/zoomable/buttons { Buttons }
import ../drawing/camera { Camera }
import ../drawing/comb { comb_of }
import ../drawing/stacking { bottom_to_top }
import ../rules/point { Point, to_length }
import ../rules/survey { PlacedJoint, Strand }
import ../rules/wall { exact_metric, round_number }
import ../state/desk
import ../state/loupe
import ./comb_teeth { CombTeeth }
import ./filled_shapes { FilledShapes }
import ./measuring { MeasuredStretch }
import ./marks { JointMark }

const side = 320.0

live camera = Camera { center: loupe.pose.at, scale: side / loupe.field }

fn is_in_sight(at: Point, margin: F64) -> Bool {
  at.distance(@camera.center) < loupe.field + margin
}

fn is_nearby(strand: Strand) -> Bool { is_in_sight(strand.bounds.middle(), strand.bounds.size()) }

fn go_to_pointer(event: PointerEvent) {
  loupe.hover_near(
    desk.survey.nearest(@camera.under(event, side, side)),
    to_length(10.0 / @camera.scale),
  )
  loupe.stay()
}

pub view Magnifier() {
  live marked = bottom_to_top(desk.joints)
  live nearby = desk.survey.strands.filter_map(it => if is_nearby(it) { it.contour } else { none })
  live shapes =
    desk.shapes.filter_map(it => it.cropped_to(index => is_nearby(desk.survey.strands[index])))

  <section id="magnifier" class="panel magnifier" aria-label="Magnifier">
    <svg
      class="glass"
      viewBox="{-side / 2.0} {-side / 2.0} {side} {side}"
      role="img"
      aria-label="The outline close up"
      on.pointerup={if event.button == 0 { go_to_pointer(event) }}
    >
      <g class="letters">
        <FilledShapes name="glass" shapes={@shapes} contours={desk.contours} camera={@camera}/>
      </g>
      <CombTeeth comb={comb_of(loupe.shown_strand.profile, @camera, 20.0, side)}/>
      <path class="edge" d={@camera.paths(@nearby)}/>
      <MeasuredStretch camera={@camera}/>
      if loupe.shown_joint is some(found) { <Handles found={found}/> }
      for found in @marked if is_in_sight(found.node.at, 0.0) key found.joint.number {
        <g transform={@camera.translation(found.node.at)}>
          <JointMark verdict={found.joint.verdict}/>
        </g>
      }
      <circle class="sight" r="11"/>
      <ScaleBar/>
    </svg>
    <p class="caption">{bend_in_words()}</p>
    <Buttons
      can_zoom_in={loupe.zoom < loupe.most_zoom}
      can_zoom_out={loupe.zoom > 0}
      on.zoom={loupe.zoom_by(value)}
    />
  </section>
}

fn bend_in_words() -> Text {
  if loupe.shown_joint is some(found) { return "Joint {found.joint.number}" }

  bend = loupe.pose.bend
  if bend.abs() < 1e-12 { return "Straight" }
  "Bends {if bend > 0.0 { "left" } else { "right" }}, radius {desk.wall.size(1.0 / bend.abs())}"
}

// At a kink, each side's direction is drawn on past the joint, so the two lines fan apart.
view Handles(found: PlacedJoint) {
  live contour = loupe.shown_strand.contour
  live arms = [@contour.curve_before(found.joint.index), @contour.curve_after(found.joint.index)]

  for i, arm in @arms key i {
    reach = arm.departure() * (loupe.field / arm.departure().length())
    if found.joint.cause == :kink {
      <path class="tangent" d={@camera.polyline([arm.start - reach, arm.start + reach])}/>
    }
    if arm.start_handle != arm.start {
      <path class="handle" d={@camera.polyline([arm.start, arm.start_handle])}/>
      <circle class="knob" r="3" transform={@camera.translation(arm.start_handle)}/>
    }
  }
}

view ScaleBar() {
  live millimeters_across = loupe.field * desk.wall.millimeters_per_unit
  live millimeters = round_number(@millimeters_across / 3.0)

  <g class="scale-bar" transform="translate({12.0 - side / 2.0} {side / 2.0 - 12.0})">
    <path d="M0 -4V0H{(side * @millimeters / @millimeters_across).to_fixed(1)}V-4"/>
    <text x="4" y="-7">{exact_metric(@millimeters)}</text>
  </g>
}
