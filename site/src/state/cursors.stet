// The two measuring cursors, and the drags that move them.
import ../rules/measurement { measure }
import ./desk
import ./loupe

pub type Cursor = a | b

// They belong to one contour, and are hidden while the graph shows another.
data Pair { contour: Int, a: Int, b: Int }

// A drag either lays out a new pair from where it began, or moves one cursor.
type Grip = sweep(from: Int) | cursor(Cursor)
data Drag { grip: Grip, before: Pair? }

var placed: Pair? = none
var drag: Drag? = none

live ruler = loupe.strand.profile.ruler()

live pair = if @placed is some(it) and it.contour == loupe.place.contour {
  Pair { ..it, a: @ruler.place(it.a), b: @ruler.place(it.b) }
} else {
  none
}

pub live measurement = @pair.map(it => measure(loupe.strand.profile, it.a, it.b))

pub fn distance_of(cursor: Cursor) -> Int? {
  @pair.map(it => if cursor == :a { it.a } else { it.b })
}

// If there are no cursors yet, the other one starts in the same place.
pub fn put(cursor: Cursor, distance: Int) {
  var next = @pair else Pair { contour: loupe.place.contour, a: distance, b: distance }
  if cursor == :a { next.a = distance } else { next.b = distance }
  @placed = next
}

pub fn swap() {
  if @pair is some(it) { @placed = Pair { ..it, a: it.b, b: it.a } }
}

// Gets ready for the outline to be reversed. The cursors trade places, so that the way forward from
// A to B is still the same stretch.
pub fn mirror() {
  pair_now = @placed else return
  its_ruler = (desk.survey.strands.get(pair_now.contour) else return).profile.ruler()
  (a, b) = (its_ruler.place(pair_now.a), its_ruler.place(pair_now.b))
  (@placed, @drag) = (Pair { ..pair_now, a: its_ruler.mirror(b), b: its_ruler.mirror(a) }, none)
}

pub fn clear() { (@placed, @drag) = (none, none) }

// A press within `reach` of a cursor takes hold of it.
pub fn grab(distance: Int, reach: Int) {
  near =
    [Cursor.b, Cursor.a].filter(it => gap(it, distance) <= reach).min_by(it => gap(it, distance))
  @drag = Drag {
    grip: if near is some(cursor) { :cursor(cursor) } else { :sweep(distance) },
    before: @placed,
  }
}

fn gap(cursor: Cursor, distance: Int) -> Int {
  distance_of(cursor).map(it => (it - distance).abs()) else Int.max_value()
}

// The distance may be past either end of the graph, which on a closed shape carries on round.
pub fn drag_to(distance: Int) {
  match (@drag else return).grip {
    :cursor(cursor) => put(cursor, distance)
    :sweep(from) => {
      to = distance.clamp(from - @ruler.length + 1, from + @ruler.length - 1)
      @placed = Pair { contour: loupe.place.contour, a: min(from, to), b: max(from, to) }
    }
  }
}

pub fn release() { @drag = none }

// Puts back what was there before a drag that's been interrupted.
pub fn abandon_drag() {
  if @drag is some(it) { (@placed, @drag) = (it.before, none) }
}
