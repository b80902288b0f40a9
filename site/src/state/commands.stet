// What the designer can do that touches more than one part of the page's state.
import ../rules/shelf { Source }
import ./cursors
import ./desk
import ./frame
import ./loupe

pub fn open(source: Source) {
  if source == desk.source { return }
  desk.open(source)
  loupe.reset()
  cursors.clear()
  frame.zoom_by(0.0, 0.0)
}
