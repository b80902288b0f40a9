// The contour itself, at the graph's scale, rolling along the axis like a wheel. It touches the
// axis at the place that the magnifier shows, which is what "unrolled" means.
import icons { Icon }
import ../drawing/camera { Camera }
import ../rules/point { to_units }
import ../state/frame
import ../state/loupe

const width = 1000.0

pub view RollingContour() {
  live camera = Camera { center: loupe.pose.at, scale: width / (frame.plot.span * to_units(1)) }
  live x = frame.plot.x(loupe.shown.distance) / 100.0 * width

  <div class="track" aria-hidden="true">
    if loupe.shown.contour == loupe.place.contour {
      <svg viewBox="0 -1 {width} 2" style.top="{frame.plot.y(0.0)}%">
        <path
          class.closed={loupe.strand.contour.is_closed}
          d={@camera.path(loupe.strand.contour)}
          transform="translate({@x.to_fixed(1)} 0) rotate({loupe.pose.heading.to_degrees().to_fixed(1)})"
        />
      </svg>
    }
  </div>
}

pub view RollButton() {
  <button class="small" on.click={loupe.toggle_rolling()}>
    if loupe.is_rolling {
      <Icon name={icons.pause}/>"Stop"
    } else {
      <Icon name={icons.play}/>"Unroll"
    }
  </button>
}
