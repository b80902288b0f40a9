// The text that's being pasted or edited, while its dialog is open, and the wait for a pause in
// her typing.
import ../rules/contour { Contour }
import ../rules/reading { write_outline }
import ../rules/shelf { Source }
import ./desk

// `target` is the outline that the text will replace.
pub data Request { title: Text, target: Source, text: Text, offers_mending: Bool }

pub var request: Request? = none

pub fn paste(text: Str = "") {
  stop_waiting()
  @request = Request { title: "Paste an outline", target: :pasted, text, offers_mending: true }
}

pub fn edit_points() {
  @request = Request {
    title: "Edit the points",
    target: desk.source,
    text: write_outline(desk.contours),
    offers_mending: false,
  }
}

pub fn close() { @request = none }

// Mending more points than this after every key would fall behind her typing.
const most_points_at_each_key = 300

// Each key starts this again.
pub action wait_for_pause() {
  restart if running

  await sleep(300ms)
}

pub fn stop_waiting() { wait_for_pause.stop() }

pub fn is_waiting_to_mend(contours: [Contour]) -> Bool {
  wait_for_pause.running and contours.sum(it => Int(it.nodes.size)) > most_points_at_each_key
}
