// The graph of how sharply one contour bends at each distance along it.
import extra/gestures
import extra/zoomable/buttons { Buttons }
import ../rules/survey { Place }
import ../state/desk
import ../state/frame
import ../state/loupe
import ./graph_notes { Axes, Bands, Joints }

// The pointer snaps to a joint that's within this many pixels.
const snap_pixels = 7.0

fn hover(event: PointerEvent) {
  distance = frame.plot.distance_at(100.0 * event.x / event.width)
  place = desk.survey.settle(Place { ..loupe.place, distance })
  loupe.hover_near(place, (frame.plot.span * snap_pixels / event.width).to_int_clamped())
}

// An up-and-down wheel is left to scroll the page.
fn follow_wheel(event: PointerEvent) {
  motion = gestures.wheel(event)
  if motion.scale == 1.0 and motion.dx.abs() <= motion.dy.abs() { return }

  event.prevent_default()
  frame.scroll_to(frame.start - motion.dx / event.width / frame.zoom)
  frame.zoom_by(motion.scale, motion.x / event.width)
}

fn follow_key(event: KeyEvent) {
  step = (frame.plot.span / (if event.shift { 20.0 } else { 200.0 })).ceil().to_int_clamped()
  distance = match event.key {
    "ArrowLeft" => loupe.place.distance - step
    "ArrowRight" => loupe.place.distance + step
    "Home" => 0
    "End" => loupe.strand.profile.length
    else => return
  }

  event.prevent_default()
  loupe.go_to(Place { ..loupe.place, distance })
}

pub view Graph() {
  live trace = frame.plot.trace(loupe.strand.profile)

  <div class="graph">
    <Axes/>
    <div class="plot">
      <Bands/>
      <svg
        class="trace"
        viewBox="0 0 100 100"
        preserveAspectRatio="none"
        tabindex="0"
        role="slider"
        aria-label="Position along the outline"
        aria-valuenow={
          (100.0 * F64(loupe.place.distance) / F64(loupe.strand.profile.length)).to_fixed(1)
        }
        aria-valuetext={desk.wall.length(loupe.place.distance)}
        on.pointermove={hover(event)}
        on.pointerleave={loupe.stop_hovering()}
        on.click={
          hover(event)
          loupe.stay()
        }
        on.wheel={follow_wheel(event)}
        on.keydown={follow_key(event)}
      >
        <path class="area left" d={@trace.left}/>
        <path class="area right" d={@trace.right}/>
        <path class="line" d={@trace.line}/>
      </svg>
      <Joints/>
      <Sight/>
    </div>
  </div>
}

// Where the magnifier is.
view Sight() {
  if loupe.shown.contour == loupe.place.contour and frame.plot.shows(loupe.shown.distance) {
    <div class="sight" style.left="{frame.plot.x(loupe.shown.distance)}%">
      <span style.top="{frame.plot.y(loupe.pose.bend)}%"></span>
    </div>
  }
}

pub view GraphZoom() {
  live pivot = (frame.plot.x(loupe.place.distance) / 100.0).clamp(0.0, 1.0)

  <div class="graph-zoom">
    if frame.zoom > 1.0 {
      <input
        type="range"
        aria-label="Scroll the graph"
        min="0"
        max="1"
        step="0.001"
        value={frame.start / frame.last_start}
        on.input={frame.scroll_to(value * frame.last_start)}
      />
    }
    <Buttons
      can_zoom_in={frame.zoom < frame.most_zoom}
      can_zoom_out={frame.zoom > 1.0}
      on.zoom={frame.zoom_by(value, @pivot)}
    />
  </div>
}
