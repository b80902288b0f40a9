// What the designer can do that touches more than one part of the page's state.
import ../drawing/findings { Kind }
import ../rules/contour { Contour, Verdict }
import ../rules/mending { mended, with_node }
import ../rules/overrides { with_override }
import ../rules/shelf { Source }
import ../rules/survey { Place }
import ./cursors
import ./desk
import ./frame
import ./loupe
import ./settings

pub fn open(source: Source) {
  if source == desk.source { return }
  desk.open(source)
  start_looking()
}

pub fn load(source: Source, contours: [Contour]) {
  desk.load(source, contours)
  start_looking()
}

fn start_looking() {
  loupe.reset()
  cursors.clear()
  frame.zoom_by(0.0, 0.0)
}

// On a small screen the lists are below the pictures, so choosing from one scrolls back up.
pub fn show(place: Place, kind: Kind? = none) {
  loupe.go_to(place, kind: kind)
  Window.scroll_into_view("magnifier")
}

pub fn travel(is_back: Bool) {
  source = desk.source
  desk.travel(is_back)
  if desk.source != source { start_looking() }
}

// The loupe and the cursors stay where they are on the shape.
pub fn reverse() {
  mirrored = Place {
    ..loupe.place,
    distance: loupe.strand.profile.ruler().mirror(loupe.place.distance),
  }

  is_on_joint = loupe.joint is not none
  loupe.go_to(loupe.place)
  cursors.mirror()
  desk.reverse()
  if not is_on_joint { loupe.go_to(mirrored) }
}

// Overrides the joint that the loupe is on.
pub fn decide(verdict: Verdict?) {
  number = (loupe.joint else return).joint.number
  loupe.go_to(loupe.place)
  desk.revise(contour => with_override(contour, number, verdict))
}

// What the joint under the loupe would become if it were mended, if it's an accident that can be.
pub live mend_on_offer = if loupe.joint is some(found) and found.joint.verdict == :accident {
  mended(loupe.strand.contour, found.joint.index, settings.tolerances)
} else {
  none
}

pub fn mend() {
  shown = @mend_on_offer else return
  node = if desk.is_reversed { shown.reversed() } else { shown }
  loupe.go_to(loupe.place)
  desk.revise(contour => with_node(contour, node))
}
