// Where the designer is looking. The drawing, the magnifier and the graph all follow this.
import ../drawing/findings { Kind }
import ../rules/survey { Place }
import ./desk

// A joint is remembered by its number, so the loupe stays on it when the outline changes.
type Anchor = first_accident | joint(Int) | place(Place)

var anchor = Anchor.first_accident

// Findings of different kinds can share a place, so this says which of them she went to.
var chosen_kind: Kind? = none

// While the pointer is over a picture, the magnifier shows that place instead.
var hovered: Place? = none

// Each step halves how much the magnifier shows.
pub const most_zoom = 8
const usual_zoom = 1
pub var zoom = usual_zoom

// While this is on, the loupe travels along its contour by itself.
pub var is_rolling = false
const lap_milliseconds = 9000.0

pub live place = desk.survey.settle(place_of(@anchor))
pub live strand = desk.survey.strands[@place.contour]
pub live joint = @strand.joint_near(@place.distance, 0)

// The row of To check that the loupe is on. A joint that she went to isn't the flat spot around it.
pub live row = desk.findings.find_where(
  it => it.place == @place and match @chosen_kind {
    some(kind) => it.kind == kind
    none => it.kind == :accident or @joint is none
  }
)

pub live shown = desk.survey.settle(@hovered else @place)
pub live shown_strand = desk.survey.strands[@shown.contour]
pub live shown_joint = @shown_strand.joint_near(@shown.distance, 0)
pub live pose = @shown_strand.profile.pose(@shown.distance)

// The width of what the magnifier shows, in the drawing's units. It goes by the letters' height.
pub live field = desk.survey.letter_height() * 0.8 / 2.0.powi(@zoom)

fn place_of(anchor: Anchor) -> Place {
  found = match anchor {
    :first_accident => desk.joints.first_where(it => it.joint.verdict == :accident)
    :joint(number) => desk.joints.first_where(it => it.joint.number == number)
    :place(place) => return place
  }

  found?.place else Place {}
}

pub fn go_to(target: Place, kind: Kind? = none) {
  settled = desk.survey.settle(target)
  found = desk.survey.strands[settled.contour].joint_near(settled.distance, 0)
  @anchor = if found is some(it) { :joint(it.joint.number) } else { :place(settled) }
  (@chosen_kind, @hovered, @is_rolling) = (kind, none, false)
}

pub fn place_of_joint(number: Int) -> Place { place_of(:joint(number)) }

// Goes to the next or the previous joint of this contour, and from the last back to the first.
pub fn step_to_joint(is_forward: Bool) {
  (joints, here) = (@strand.joints, @place.distance)
  found = if is_forward {
    joints.first_where(it => it.place.distance > here) else joints.first() else return
  } else {
    joints.last_where(it => it.place.distance < here) else joints.last() else return
  }

  go_to(found.place)
}

// Goes down the list of things to check, or up it. A joint that's just been dealt with has left the
// list, so from a joint the next one is the accident with the next number.
pub fn step_to_finding(is_forward: Bool) {
  if desk.findings.is_empty() { return }

  number = @joint?.joint.number else 0
  index = match @row {
    some(here) => if is_forward { here + 1 } else { here - 1 }
    none => {
      earlier = desk.joints.count(it => it.joint.verdict == :accident and it.joint.number < number)
      if is_forward { earlier } else { earlier - 1 }
    }
  }

  next = desk.findings[index.floor_mod(desk.findings.size)]
  go_to(next.place, kind: next.kind)
}

// Previews a place, or else the joint that's within `reach` of it.
pub fn hover_near(place: Place, reach: Int) {
  @hovered = desk.survey.strands[place.contour].joint_near(place.distance, reach)?.place else place
}

pub fn stop_hovering() { @hovered = none }

// Leaves the loupe at the place that it's showing. Unless she's pointing somewhere, it stays on its
// row of To check too.
pub fn stay() {
  go_to(@shown, kind: if @hovered is none { @chosen_kind } else { none })
}

// Takes a step in or out, or with a factor of 0 goes all the way out.
pub fn zoom_by(factor: F64) {
  @zoom = if factor == 0.0 {
    0
  } else {
    (@zoom + (if factor > 1.0 { 1 } else { -1 })).clamp(0, most_zoom)
  }
}

pub fn reset() {
  (@anchor, @chosen_kind) = (:first_accident, none)
  (@hovered, @zoom, @is_rolling) = (none, usual_zoom, false)
}

pub fn toggle_rolling() { @is_rolling = not @is_rolling }

task roll {
  run while @is_rolling

  var share = 0.0
  var last_frame = await Window.next_frame()
  while share < 1.0 {
    now = await Window.next_frame()

    // A hidden tab gets no frames, so a long gap counts as a short one.
    share = min(share + min(now - last_frame, 100.0) / lap_milliseconds, 1.0)
    last_frame = now
    @anchor =
      :place(Place { ..@place, distance: (F64(@strand.profile.length) * share).to_int_clamped() })
  }

  @is_rolling = false
}
