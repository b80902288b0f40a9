// The graph of how sharply one contour bends at each distance along it.
import extra/zoomable/buttons { Buttons }
import ./graph_input
import ./measuring { CursorFlags }
import ./rolling { RollingContour }
import ../rules/survey { Place }
import ../state/desk
import ../state/frame
import ../state/loupe
import ./graph_notes { Axes, Bands, Joints }

pub view Graph() {
  live trace = frame.plot.trace(loupe.strand.profile)

  <div class="graph">
    <Axes/>
    <div class="plot">
      <RollingContour/>
      <Bands/>
      <svg
        class="trace"
        viewBox="0 0 100 100"
        preserveAspectRatio="none"
        tabindex="0"
        role="slider"
        aria-label="Position along the outline"
        aria-valuenow={
          (100.0 * F64(loupe.place.distance) / F64(loupe.strand.profile.length)).to_fixed(1)
        }
        aria-valuetext={desk.wall.length(loupe.place.distance)}
        on.pointerdown={graph_input.press(event)}
        on.pointermove={graph_input.move(event)}
        on.pointerup={graph_input.lift(event)}
        on.pointercancel={graph_input.cancel(event)}
        on.pointerleave={loupe.stop_hovering()}
        on.wheel={graph_input.turn_wheel(event)}
        on.keydown={graph_input.press_key(event)}
      >
        <path class="area left" d={@trace.left}/>
        <path class="area right" d={@trace.right}/>
        <path class="line" d={@trace.line}/>
      </svg>
      <Sight/>
      <Joints/>
      <CursorFlags/>
    </div>
  </div>
}

// Where the magnifier is.
view Sight() {
  if loupe.shown.contour == loupe.place.contour and frame.plot.shows(loupe.shown.distance) {
    <div class="sight" style.left="{frame.plot.x(loupe.shown.distance)}%">
      <span style.top="{frame.plot.y(loupe.pose.bend)}%"></span>
    </div>
  }
}

pub view GraphZoom() {
  live pivot = (frame.plot.x(loupe.place.distance) / 100.0).clamp(0.0, 1.0)

  // So little shows at the closest zoom that the loupe goes in the middle, with both sides in
  // sight.
  fn zoom_by(factor: F64) {
    frame.zoom_by(factor, @pivot)
    if frame.zoom == frame.most_zoom and frame.plot.shows(loupe.place.distance) {
      frame.center_on_loupe()
    }
  }

  <div class="graph-zoom">
    if frame.zoom > 1.0 {
      <input
        type="range"
        aria-label="Scroll the graph"
        min="0"
        max="1"
        step="0.001"
        value={frame.start / frame.last_start}
        on.input={frame.scroll_to(value * frame.last_start)}
      />
    }
    <Buttons
      can_zoom_in={frame.zoom < frame.most_zoom}
      can_zoom_out={frame.zoom > 1.0}
      on.zoom={zoom_by(value)}
    />
  </div>
}
