// The cursors on the graph, and what they read.
import icons { Icon }
import ../drawing/camera { Camera }
import ../rules/measurement { Measurement, trace_of }
import ../rules/survey { Region }
import ../state/cursors { Cursor }
import ../state/desk
import ../state/frame
import ../state/loupe
import ./graph_notes { Band }

pub view CursorFlags() {
  if cursors.distance_of(:a) is some(a) and cursors.distance_of(:b) is some(b) {
    <div class="measured">
      <Band region={Region { contour: loupe.place.contour, from: a, to: b }}/>
    </div>
    <Flag name="A" distance={a}/>
    <Flag name="B" distance={b}/>
  }
}

view Flag(name: Str, distance: Int) {
  if frame.plot.shows(distance) {
    <div class="flag" style.left="{frame.plot.x(distance)}%"><span>{name}</span></div>
  }
}

// The measured stretch, drawn over the outline.
pub view MeasuredStretch(camera: Camera) {
  if cursors.measurement is some(found) {
    for i, stretch in found.stretches key i {
      <path class="stretch" d={camera.polyline(trace_of(loupe.strand.profile, stretch))}/>
    }
  }
}

pub view Readout() {
  <div class="readout">
    <button class="small" on.click={cursors.put(:a, loupe.place.distance)}>"Put A here"</button>
    <button class="small" on.click={cursors.put(:b, loupe.place.distance)}>"Put B here"</button>
    if cursors.measurement is some(found) {
      <p role="status"><b>"{desk.wall.length(found.along)} along"</b>{details(found)}</p>
      if loupe.strand.contour.is_closed {
        <button
          class="small icon ghost"
          aria-label="Measure the other way round"
          data-tip="Measure the other way round"
          on.click={cursors.swap()}
        >
          <Icon name={icons.arrow_left_right}/>
        </button>
      }
      <button
        class="small icon ghost"
        aria-label="Clear the cursors"
        data-tip="Clear the cursors"
        on.click={cursors.clear()}
      >
        <Icon name={icons.x}/>
      </button>
    } else {
      <p class="muted">
        "Or drag on the graph to measure"
        if loupe.strand.contour.is_closed { ", even past either end." } else { "." }
      </p>
    }
  </div>
}

fn details(found: Measurement) -> Text {
  degrees = found.turn.to_degrees().abs()
  side = if found.turn > 0.0 { "left" } else { "right" }
  turn = if degrees < 0.05 { "no net turn" } else { "turns {degrees.to_fixed(1)}° {side}" }
  "{if found.crosses_start { ", through the start" } else { "" }} · {desk.wall.size(found.across)} apart · {turn}"
}
