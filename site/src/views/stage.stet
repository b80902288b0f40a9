// The whole wordmark, with its faults ringed.
import ../drawing/camera { fitting }
import ../drawing/comb { comb_of }
import ../rules/point { to_length }
import ../state/desk
import ../state/loupe
import ../state/settings
import ./comb_teeth { CombTeeth }
import ./filled_shapes { FilledShapes }
import ./measuring { MeasuredStretch }

const width = 1000.0
const height = 400.0
const margin = 50.0
const smallest_ring = 4.0
const largest_ring = 13.0

live camera = fitting(desk.survey.bounds, width - 2.0 * margin, height - 2.0 * margin)

// A ring is in proportion to the letters, so that it doesn't bury small ones. It's smaller again
// on a contour that's small among them, such as a tagline's.
fn ring_radius(contour: Int) -> F64 {
  units = min(desk.survey.letter_height() / 15.0, desk.survey.strands[contour].bounds.size() / 8.0)
  (units * @camera.scale).clamp(smallest_ring, largest_ring)
}

// Anywhere inside an accident's ring counts as that joint, and a small ring is as easy to hit as a
// large one.
fn point_at(event: PointerEvent) {
  target = @camera.under(event, width, height)
  ringed = desk.joints.filter(it => {
    it.joint.verdict == :accident and it.node.at.distance(target) * @camera.scale <= largest_ring
  })

  closest = ringed.min_by(it => it.node.at.distance(target))
  loupe.hover_near(closest?.place else desk.survey.nearest(target), to_length(4.0 / @camera.scale))
}

pub view Stage() {
  <section class="panel drawing" aria-label="Drawing">
    <label class="wall">
      "On the wall it's"
      <input
        inputmode="decimal"
        value={settings.meters_wide}
        on.change={settings.set_width(value)}
      />
      "m wide"
    </label>
    <Drawing/>
    <ul class="legend">
      <li class="accident">"Probable accident"</li>
      <li class="flat">"Flat spot"</li>
      <li class="mismatch">"Mismatched corner"</li>
    </ul>
    <p class="hint">"Point to magnify, and click to stay there."</p>
  </section>
}

view Drawing() {
  <svg
    class="stage"
    viewBox="{-width / 2.0} {-height / 2.0} {width} {height}"
    role="img"
    aria-label="The whole outline"
    on.pointermove={point_at(event)}
    on.pointerleave={loupe.stop_hovering()}
    on.pointerup={
      point_at(event)
      if event.button == 0 { loupe.stay() }
    }
  >
    <Letters/>
    <MeasuredStretch camera={@camera}/>
    <StartArrow/>
    <Rings/>
    <Lens/>
  </svg>
}

// This is a view of its own so that it isn't worked out again each time the lens moves.
view Letters() {
  <g class="letters">
    <FilledShapes name="stage" shapes={desk.shapes} contours={desk.contours} camera={@camera}/>
  </g>
  <path class="strokes" d={@camera.paths(desk.contours.filter(it => not it.is_closed))}/>
  <CombTeeth comb={comb_of(loupe.strand.profile, @camera, 10.0, width)}/>
}

// Where the graph begins, and which way it runs.
view StartArrow() {
  live start = loupe.strand.profile.pose(0)

  <path
    class="start"
    d="M-6 -8L11 0L-6 8Z"
    transform="{@camera.translation(@start.at)} rotate({(-@start.heading.to_degrees()).to_fixed(1)})"
  />
}

// The part that the magnifier shows.
view Lens() {
  live side = max(loupe.field * @camera.scale, 12.0)

  <g class="lens" transform={@camera.translation(loupe.pose.at)}>
    <rect x={-@side / 2.0} y={-@side / 2.0} width={@side} height={@side} rx="5"/>
    <circle r="4"/>
  </g>
}

// The list to check begins with the accidents, so going backward leaves their rings on top.
view Rings() {
  for i, finding in desk.findings.reversed() key i {
    radius = ring_radius(finding.place.contour)
    <circle
      class="ring {finding.kind.name}"
      r={radius.round_to(1)}
      stroke-width={(1.0 + 1.5 * radius / largest_ring).round_to(1)}
      transform={@camera.translation(desk.survey.point_at(finding.place))}
    />
  }
}
