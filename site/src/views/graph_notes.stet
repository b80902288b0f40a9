// What's written on the graph: its axes, its joints and its faults.
import page
import ../drawing/labels { note_extent, text_extent, with_room }
import ../drawing/stacking { bottom_to_top }
import ../drawing/wording { angle_text, fault_name }
import ../rules/survey { PlacedJoint, Region }
import ../state/desk
import ../state/frame
import ../state/loupe
import ./marks { JointIcon }

// Past these counts, accidents' notes and joints' marks would only hide each other until the graph
// is zoomed in.
const most_notes = 12
const most_marks = 150

// In pixels. A digit's width depends on the reader's font and text size.
var graph_pixels = 0.0
var digit_pixels = 1.0

// How many digits would fit across the graph.
live width = @graph_pixels / @digit_pixels

view Yardstick() {
  task watch_graph {
    await page.watch_rect("#yardstick", box => if box is some(it) { @graph_pixels = it.width })
  }

  task watch_digit {
    await page.watch_rect("#yardstick > div", box => if box is some(it) {
      @digit_pixels = it.width
    })
  }

  <div id="yardstick" class="yardstick"><div></div></div>
}

pub view Axes() {
  live ticks = frame.plot.distance_ticks(desk.wall)

  <div aria-hidden="true">
    <Yardstick/>
    for i, tick in frame.plot.radius_ticks(desk.wall) key i {
      <div class="level" style.top="{tick.position}%"><span>"R {tick.label}"</span></div>
    }
    <div class="level axis" style.top="{frame.plot.y(0.0)}%"><span>"straight"</span></div>
    for i in with_room(@ticks.map(it => text_extent(it.label, it.position, @width))) {
      <div class="milestone" style.left="{@ticks[i].position}%">{@ticks[i].label}</div>
    }
    <div class="side left">"↑ bends"<br/>"left"</div>
    <div class="side right">"↓ bends"<br/>"right"</div>
  </div>
}

data Shading { tone: Literal, region: Region, label: Text }

fn Shading.middle(self) -> Int { desk.survey.middle(@region).distance }

// Flat spots and mismatched corners are shaded.
pub view Bands() {
  live flat =
    desk.survey.flat_spots().map(region => Shading { tone: "flat", region, label: "Flat spot" })
  live odd = desk.survey.mismatches().map(it => Shading {
    tone: "mismatch",
    region: desk.survey.region_of(it.rounding),
    label: "R {desk.wall.length(it.rounding.radius)}",
  })

  live shadings = (@flat + @odd).filter(it => it.region.contour == loupe.place.contour)
  live in_sight = @shadings.filter(it => frame.plot.shows(it.middle()))
  live notes = @in_sight.map(it => note_extent(it.label, frame.plot.x(it.middle()), @width))

  for i, shading in @shadings key i {
    <div class={shading.tone}><Band region={shading.region}/></div>
  }
  for i in with_room(@notes) {
    (shading, x) = (@in_sight[i], frame.plot.x(@in_sight[i].middle()))
    <div class="note low {shading.tone}" style.left="{x}%" style.--x="{x}%">{shading.label}</div>
  }
}

pub view Band(region: Region) {
  for i, part in loupe.strand.profile.ruler().between(region.from, region.to) key i {
    (left, right) = (max(frame.plot.x(part.from), 0.0), min(frame.plot.x(part.to), 100.0))
    if left < right {
      <div class="band" style.left="{left}%" style.width="{right - left}%"></div>
    }
  }
}

fn x_of(found: PlacedJoint) -> F64 { frame.plot.x(found.place.distance) }

// A break has no width to graph, so it's drawn as a post at its joint.
pub view Joints() {
  live in_sight = loupe.strand.joints.filter(it => frame.plot.shows(it.place.distance))
  live accidents = @in_sight.filter(it => it.joint.verdict == :accident)
  live corners = @in_sight.filter(it => it.joint.verdict == :corner)
  live axis = frame.plot.y(0.0)
  live angles = @corners.map(it => text_extent(angle_text(it.joint), x_of(it), @width))
  live notes = List.filled_by(@accidents.size, i => {
    note_extent(fault_name(@accidents[i].joint), x_of(@accidents[i]), @width, row: i % 2)
  })

  for found in @accidents key found.joint.number {
    <div class="post accident" style.left="{x_of(found)}%"></div>
  }
  for i in with_room(@notes) if @accidents.size <= most_notes {
    x = x_of(@accidents[i])
    <div class="note accident" class.second={@notes[i].row == 1} style.left="{x}%" style.--x="{x}%">
      {fault_name(@accidents[i].joint)}
    </div>
  }
  for i in with_room(@angles) {
    <div class="angle" style.left="{x_of(@corners[i])}%" style.top="{@axis}%">
      {angle_text(@corners[i].joint)}
    </div>
  }
  for found in bottom_to_top(@in_sight) if @in_sight.size <= most_marks key found.joint.number {
    <div class="joint" style.left="{x_of(found)}%" style.top="{@axis}%">
      <JointIcon verdict={found.joint.verdict}/>
    </div>
  }
}
