// What the designer takes away: the outline, and the list of things to check.
import ../rules/bounds { Bounds }
import ../rules/contour { Contour }
import ../rules/reading { write_outline }
import ../rules/shapes { Shape }
import ./findings { Finding }

// The coordinates are the ones that came in, so the paths can go straight back into her drawing.
// Outside the masks, each contour is written once.
pub fn svg_of(contours: [Contour], shapes: [Shape], bounds: Bounds) -> Text {
  (margin, stroke) = (bounds.size() / 50.0, bounds.size() / 200.0)
  box = [
    bounds.low.x - margin,
    bounds.low.y - margin,
    bounds.width() + 2.0 * margin,
    bounds.height() + 2.0 * margin,
  ].map(plain)
  filled = shapes.map(it => shape_elements(it, contours, box)).join("")
  unfilled = path_element(left_over(contours, shapes), `fill="none"`)
  open = path_element(
    contours.filter(it => not it.is_closed),
    "fill=\"none\" stroke=\"black\" stroke-width=\"{plain(stroke)}\"",
  )
  "<svg xmlns=\"http://www.w3.org/2000/svg\" viewBox=\"{box.join(" ")}\">\n{filled}{unfilled}{open}</svg>\n"
}

// filled_shapes.stet draws the same path and mask on the page.
fn shape_elements(shape: Shape, contours: [Contour], box: [Text]) -> Text {
  rule = `fill-rule="nonzero"`
  if shape.masked.is_empty() { return path_element(shape.path(contours), rule) }

  id = "holes-{shape.ink}"
  area = "x=\"{box[0]}\" y=\"{box[1]}\" width=\"{box[2]}\" height=\"{box[3]}\""
  holes = shape.masked.map(index => path_element([contours[index]], `fill="black"`)).join("")
  mask = "<mask id=\"{id}\">\n<rect {area} fill=\"white\"/>\n{holes}</mask>\n"
  mask + path_element(shape.path(contours), "{rule} mask=\"url(#{id})\"")
}

// The closed contours that are in no shape's path: copies, and holes with nothing to cut.
fn left_over(contours: [Contour], shapes: [Shape]) -> List<Contour> {
  filled = Set.of(shapes.flat_map(shape => shape.holes.map(it => it.index) + [shape.ink]))
  var rest = List<Contour>()
  for index, contour in contours {
    if contour.is_closed and not filled.has(index) { rest.push(contour) }
  }

  rest
}

fn path_element(contours: [Contour], attributes: Str) -> Text {
  if contours.is_empty() { "" } else { "<path {attributes} d=\"{write_outline(contours)}\"/>\n" }
}

fn plain(number: F64) -> Text { number.round_to(6).without_exponent() }

pub fn checklist_of(title: Str, meters_wide: F64, findings: [Finding]) -> Text {
  count = findings.size.with_noun("thing", "things")
  heading = "{title}, {plain(meters_wide)} m wide: {count} to check\n"
  heading + findings.map(it => "- {it.title}. {it.detail}\n").join("")
}
