// The text that's being pasted or edited, while its dialog is open.
import ../rules/reading { write_outline }
import ../rules/shelf { Source }
import ./desk

// `target` is the outline that the text will replace.
pub data Request { title: Text, target: Source, text: Text, offers_mending: Bool }

pub var request: Request? = none

pub fn paste(text: Str = "") {
  @request = Request { title: "Paste an outline", target: :pasted, text, offers_mending: true }
}

pub fn edit_points() {
  @request = Request {
    title: "Edit the points",
    target: desk.source,
    text: write_outline(desk.contours),
    offers_mending: false,
  }
}

pub fn close() { @request = none }
