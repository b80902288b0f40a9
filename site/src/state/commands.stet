// What the designer can do that touches more than one part of the page's state.
import ../drawing/findings { Kind }
import ../rules/contour { Contour, Verdict }
import ../rules/mending/mend { mend_of }
import ../rules/mending/mend_it { with_one_mend }
import ../rules/mending/mended_outline { MendedOutline }
import ../rules/shelf { Source }
import ../rules/survey { Place }
import ./cursors
import ./desk
import ./frame
import ./loupe
import ./settings

pub fn open(source: Source) {
  if source == desk.source { return }
  desk.open(source)
  start_looking()
}

pub fn load(source: Source, contours: [Contour]) {
  desk.load(source, contours)
  start_looking()
}

pub fn load_mended(source: Source, paste: MendedOutline) {
  desk.load_mended(source, paste)
  start_looking()
}

fn start_looking() {
  loupe.reset()
  cursors.clear()
  frame.show_whole_contour()
}

// On a small screen the lists are below the pictures, so choosing from one scrolls back up.
pub fn show(place: Place, kind: Kind? = none) {
  loupe.go_to(place, kind: kind)
  Window.scroll_into_view("magnifier")
}

pub fn travel(is_back: Bool) {
  source = desk.source
  desk.travel(is_back)
  if desk.source != source { start_looking() }
}

// The loupe and the cursors stay where they are on the shape.
pub fn reverse() {
  mirrored = Place {
    ..loupe.place,
    distance: loupe.strand.profile.ruler().mirror(loupe.place.distance),
  }

  is_on_joint = loupe.joint is not none
  loupe.go_to(loupe.place)
  cursors.mirror()
  desk.reverse()
  if not is_on_joint { loupe.go_to(mirrored) }
}

// Sets the call on the joint that the loupe is on.
pub fn call(verdict: Verdict?) {
  number = (loupe.joint else return).joint.number
  loupe.go_to(loupe.place)
  desk.call(number, verdict)
}

// The mend for the joint under the loupe, if it's an accident that has one. Mends are worked out
// on the outline as it was drawn, so the direction that's showing makes no difference to them.
pub live mend_on_offer = if loupe.joint is some(found) and found.joint.verdict == :accident {
  contour = desk.as_drawn[found.place.contour]
  mend_of(contour, desk.turned(contour, found.joint.index), settings.tolerances)
} else {
  none
}

// The outline that it would leave. There's none if it would change the ink.
pub live once_mended = match @mend_on_offer {
  some(offer) => with_one_mend(desk.as_drawn, loupe.place.contour, offer)
  none => none
}

pub fn mend() {
  offer = @mend_on_offer else return
  contour = loupe.place.contour
  desk.keep(@once_mended else return)
  go_to_node(contour, offer.index())
}

// The loupe stays on its joint, or on the one that took it in.
pub fn mend_all(mended: MendedOutline) {
  contour = loupe.place.contour
  index = loupe.joint.map(it => desk.turned(desk.as_drawn[contour], it.joint.index))
  desk.keep(mended.contours)
  if index is some(was) {
    go_to_node(contour, mended.by_contour[contour].new_index(was))
  }
}

fn go_to_node(contour: Int, drawn_index: Int) {
  index = desk.turned(desk.as_drawn[contour], drawn_index)
  loupe.go_to(Place { contour, distance: desk.survey.strands[contour].profile.stop(index) })
}
