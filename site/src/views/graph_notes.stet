// What's written on the graph: its axes, its joints and its faults.
import ../drawing/wording { angle_text, fault_name }
import ../rules/survey { Region }
import ../state/desk
import ../state/frame
import ../state/loupe
import ./marks { JointIcon }

// Past these counts, labels and marks would only hide each other until the graph is zoomed in.
const most_labels = 12
const most_marks = 150

pub view Axes() {
  <div aria-hidden="true">
    for i, tick in frame.plot.radius_ticks(desk.wall) key i {
      <div class="level" style.top="{tick.position}%"><span>"R {tick.label}"</span></div>
    }
    <div class="level axis" style.top="{frame.plot.y(0.0)}%"><span>"straight"</span></div>
    for i, tick in frame.plot.distance_ticks(desk.wall) key i {
      <div class="milestone" style.left="{tick.position}%">{tick.label}</div>
    }
    <div class="side left">"↑ bends"<br/>"left"</div>
    <div class="side right">"↓ bends"<br/>"right"</div>
  </div>
}

// Flat spots and mismatched corners are shaded.
pub view Bands() {
  for i, spot in desk.survey.flat_spots() if spot.contour == loupe.place.contour key i {
    <div class="flat"><Band region={spot} label="Flat spot"/></div>
  }
  for i, odd in desk.survey.mismatches() if odd.rounding.contour == loupe.place.contour key i {
    <div class="mismatch">
      <Band
        region={desk.survey.region_of(odd.rounding)}
        label="R {desk.wall.length(odd.rounding.radius)}"
      />
    </div>
  }
}

pub view Band(region: Region, label: Str = "") {
  live middle = desk.survey.middle(region).distance

  for i, part in loupe.strand.profile.ruler().between(region.from, region.to) key i {
    (left, right) = (max(frame.plot.x(part.from), 0.0), min(frame.plot.x(part.to), 100.0))
    if left < right {
      <div class="band" style.left="{left}%" style.width="{right - left}%"></div>
    }
  }
  if label != "" and frame.plot.shows(@middle) {
    <div
      class="note low"
      style.left="{frame.plot.x(@middle)}%"
      style.--x="{frame.plot.x(@middle)}%"
    >
      {label}
    </div>
  }
}

// A break has no width to graph, so it's drawn as a post at its joint.
pub view Joints() {
  live in_sight = loupe.strand.joints.filter(it => frame.plot.shows(it.place.distance))
  live accidents = @in_sight.filter(it => it.joint.verdict == :accident)
  live corners = @in_sight.filter(it => it.joint.verdict == :corner)
  live axis = frame.plot.y(0.0)

  for i, found in @accidents key found.joint.number {
    x = frame.plot.x(found.place.distance)
    <div class="post accident" style.left="{x}%"></div>
    if @accidents.size <= most_labels {
      <div class="note accident" class.second={i % 2 == 1} style.left="{x}%" style.--x="{x}%">
        {fault_name(found.joint)}
      </div>
    }
  }
  for found in @corners if @corners.size <= most_labels key found.joint.number {
    <div class="angle" style.left="{frame.plot.x(found.place.distance)}%" style.top="{@axis}%">
      {angle_text(found.joint)}
    </div>
  }
  for found in @in_sight if @in_sight.size <= most_marks key found.joint.number {
    <div class="joint" style.left="{frame.plot.x(found.place.distance)}%" style.top="{@axis}%">
      <JointIcon verdict={found.joint.verdict}/>
    </div>
  }
}
