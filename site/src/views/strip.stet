// The whole outline as one long graph, with its contours end to end. It also chooses a contour.
import ../drawing/camera { fitting }
import ../drawing/plot { plot_of }
import ../rules/survey { Place, Strand }
import ../state/desk
import ../state/loupe

pub view Strip() {
  live total = F64(desk.survey.strands.sum(it => it.profile.length))

  <div class="strip" role="group" aria-label="Contours">
    for contour, strand in desk.survey.strands key contour {
      <button
        class="plain"
        aria-label="Contour {contour + 1}"
        aria-pressed={contour == loupe.place.contour}
        style.flex-grow="{100.0 * F64(strand.profile.length) / @total}"
        on.click={if contour != loupe.place.contour { loupe.go_to(Place { contour }) }}
      >
        <Thumbnail strand={strand}/>
        <Sparkline strand={strand}/>
      </button>
    }
  </div>
}

view Thumbnail(strand: Strand) {
  <svg class="thumbnail" viewBox="-10 -10 20 20" aria-hidden="true">
    <path d={fitting(strand.bounds, 18.0, 18.0).path(strand.contour)}/>
  </svg>
}

view Sparkline(strand: Strand) {
  live plot = plot_of(strand.profile)
  live trace = @plot.trace(strand.profile)

  <svg class="sparkline" viewBox="0 0 100 100" preserveAspectRatio="none" aria-hidden="true">
    <path class="area left" d={@trace.left}/>
    <path class="area right" d={@trace.right}/>
    <path class="axis" d="M0 {@plot.y(0.0)}H100"/>
    for i, spot in strand.flat_spots key i {
      <path class="tick flat" d="M{@plot.x(spot.from)} 0V100"/>
    }
    for found in strand.joints if found.joint.verdict == :accident key found.joint.number {
      <path class="tick accident" d="M{@plot.x(found.place.distance)} 0V100"/>
    }
  </svg>
}
