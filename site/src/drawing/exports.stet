// What the designer takes away: the outline, and the list of things to check.
import ../rules/bounds { Bounds }
import ../rules/contour { Contour }
import ../rules/reading { write_outline }
import ./findings { Finding }

// The coordinates are the ones that came in, so the paths can go straight back into her drawing.
// Closed and open contours go in a path each, since only the closed ones are filled.
pub fn svg_of(contours: [Contour], bounds: Bounds) -> Text {
  (margin, stroke) = (bounds.size() / 50.0, bounds.size() / 200.0)
  box = [
    bounds.low.x - margin,
    bounds.low.y - margin,
    bounds.width() + 2.0 * margin,
    bounds.height() + 2.0 * margin,
  ]
  closed = path_element(contours.filter(it => it.is_closed), `fill-rule="evenodd"`)
  open = path_element(
    contours.filter(it => not it.is_closed),
    "fill=\"none\" stroke=\"black\" stroke-width=\"{plain(stroke)}\"",
  )
  "<svg xmlns=\"http://www.w3.org/2000/svg\" viewBox=\"{box.map(plain).join(" ")}\">\n{closed}{open}</svg>\n"
}

fn path_element(contours: [Contour], attributes: Str) -> Text {
  if contours.is_empty() { "" } else { "<path {attributes} d=\"{write_outline(contours)}\"/>\n" }
}

fn plain(number: F64) -> Text { number.round_to(6).without_exponent() }

pub fn checklist_of(title: Str, meters_wide: F64, findings: [Finding]) -> Text {
  count = findings.size.with_noun("thing", "things")
  heading = "{title}, {plain(meters_wide)} m wide: {count} to check\n"
  heading + findings.map(it => "- {it.title}. {it.detail}\n").join("")
}
