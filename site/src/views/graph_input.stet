// What the pointer, the wheel and the keys do on the graph.
import extra/gestures
import ../rules/survey { Place }
import ../state/cursors
import ../state/desk
import ../state/frame
import ../state/loupe

// The pointer snaps to a joint, or takes hold of a cursor, that's within this many pixels.
const snap_pixels = 6.0
const grab_pixels = 10.0

var pointers = gestures.Pointers.new()

fn span_of(pixels: F64, event: PointerEvent) -> Int {
  (frame.plot.span * pixels / event.width).to_int_clamped()
}

// The distance under the pointer. During a drag, it may be past either end of the contour.
fn distance_under(event: PointerEvent) -> Int {
  distance = frame.plot.distance_at(100.0 * event.x / event.width)
  ruler = loupe.strand.profile.ruler()
  found =
    loupe.strand.joint_near(ruler.place(distance), span_of(snap_pixels, event)) else return distance
  laps = if ruler.is_closed {
    (distance - found.place.distance + ruler.length / 2).floor_div(ruler.length)
  } else {
    0
  }

  found.place.distance + laps * ruler.length
}

fn place_under(event: PointerEvent) -> Place {
  desk.survey.settle(Place { ..loupe.place, distance: distance_under(event) })
}

pub fn press(event: PointerEvent) {
  if event.button != 0 { return }

  @pointers.press(event)
  if @pointers.count() > 1 { return cursors.abandon_drag() }
  cursors.grab(distance_under(event), span_of(grab_pixels, event))
}

pub fn move(event: PointerEvent) {
  loupe.hover_near(place_under(event), 0)
  motion = @pointers.move(event) else return
  if motion.pointer_count == 1 {
    cursors.drag_to(distance_under(event))
  } else {
    follow(motion, event)
  }
}

pub fn lift(event: PointerEvent) {
  cursors.release()
  if @pointers.lift(event) { loupe.go_to(place_under(event)) }
}

pub fn cancel(event: PointerEvent) {
  @pointers.cancel(event)
  cursors.abandon_drag()
}

// An up-and-down wheel is left to scroll the page.
pub fn turn_wheel(event: PointerEvent) {
  motion = gestures.wheel(event)
  if motion.scale == 1.0 and motion.dx.abs() <= motion.dy.abs() { return }

  event.prevent_default()
  follow(motion, event)
}

fn follow(motion: gestures.Motion, event: PointerEvent) {
  frame.scroll_to(frame.start - motion.dx / event.width / frame.zoom)
  frame.zoom_by(motion.scale, motion.x / event.width)
}

pub fn press_key(event: KeyEvent) {
  step = (frame.plot.span / (if event.shift { 20.0 } else { 200.0 })).ceil().to_int_clamped()
  distance = match event.key {
    "ArrowLeft" => loupe.place.distance - step
    "ArrowRight" => loupe.place.distance + step
    "Home" => 0
    "End" => loupe.strand.profile.length
    "Escape" => return cursors.abandon_drag()
    else => return
  }

  event.prevent_default()
  loupe.go_to(Place { ..loupe.place, distance })
}
