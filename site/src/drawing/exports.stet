// What the designer takes away: the outline, and the list of things to check.
import ../rules/bounds { Bounds }
import ../rules/contour { Contour }
import ../rules/nesting { is_closed_in }
import ../rules/reading { write_outline }
import ../rules/shapes { Part, Shape, fill_once, shapes_of }
import ./findings { Finding }

// The coordinates are the ones that came in, so the paths can go straight back into her drawing.
pub fn svg_of(contours: [Contour], shapes: [Shape], bounds: Bounds) -> Text {
  (margin, stroke) = (bounds.size() / 50.0, bounds.size() / 200.0)
  box = [
    bounds.low.x - margin,
    bounds.low.y - margin,
    bounds.width() + 2.0 * margin,
    bounds.height() + 2.0 * margin,
  ].map(plain)
  elements = paths_of(contours, shapes).map(path => {
    drawn = path.parts.map(it => it.contour(contours))
    match path.paint {
      :ink(shape) => shape_elements(shape, drawn, contours, box)
      :bare => path_element(drawn, `fill="none"`)
      :line =>
        path_element(drawn, "fill=\"none\" stroke=\"black\" stroke-width=\"{plain(stroke)}\"")
    }
  })

  "<svg xmlns=\"http://www.w3.org/2000/svg\" viewBox=\"{box.join(" ")}\">\n{elements.join("")}</svg>\n"
}

// The closed contours that are in no shape's path are left bare. Those are copies, and holes with
// nothing to cut.
type Paint = ink(Shape) | bare | line
data DownloadPath { paint: Paint, parts: List<Part> }

spec fn times_in(parts: [Part], index: Int) -> Int { parts.count(it => it.index == index) }

// Every contour of the outline is in exactly one path, once, and nothing else is.
spec fn have_each_once(paths: [DownloadPath], contours: [Contour]) -> Bool {
  every index: Int {
    paths.sum(it => times_in(it.parts, index)) == Int(0 <= index < contours.size)
  }
}

// The download's paths, apart from those in its masks.
fn paths_of(contours: [Contour], shapes: [Shape]) -> List<DownloadPath> {
  claim if fill_once(shapes, contours) { have_each_once(result, contours) }

  // Each shape is filled as a path of its own. The other closed contours are bare, and the open
  // ones are lines.
  claim result.size == shapes.size + 2
  claim every i, shape in shapes {
    result[i].paint == :ink(shape) and result[i].parts == shape.parts()
  }

  claim every path in result[shapes.size..] {
    every part in path.parts {
      path.paint == (if is_closed_in(contours, part.index) { :bare } else { :line })
    }
  }

  var paths = List<DownloadPath>(), filled = Set<Int>()
  for at, shape in shapes {
    invariant every index: Int {
      paths.sum(it => times_in(it.parts, index)) == shapes[..at].sum(it => it.uses(index))
        and filled.has(index) == (paths.sum(it => times_in(it.parts, index)) > 0)
    }

    parts = shape.parts()
    for part in parts { filled.add(part.index) }
    paths.push(DownloadPath { paint: :ink(shape), parts })
  }

  var bare = List<Part>(), open = List<Part>()
  for index, contour in contours {
    invariant every other: Int {
      times_in(bare, other) + times_in(open, other)
        == Int(0 <= other < index and not (contours[other].is_closed and filled.has(other)))
    }

    if not contour.is_closed {
      open.push(Part { index })
    } else if not filled.has(index) {
      bare.push(Part { index })
    }
  }

  paths + [DownloadPath { paint: :bare, parts: bare }, DownloadPath { paint: :line, parts: open }]
}

// The page finds the shapes as the outline was drawn, and downloads it as it's shown.
pub proof fn the_download_has_each_contour_once(as_drawn: [Contour], shown: [Contour]) {
  require shown.size == as_drawn.size
  require every i, contour in shown { contour.is_closed == as_drawn[i].is_closed }
  claim have_each_once(paths_of(shown, shapes_of(as_drawn)), shown)
}

// filled_shapes.stet draws the same path and mask on the page.
fn shape_elements(shape: Shape, path: [Contour], contours: [Contour], box: [Text]) -> Text {
  rule = `fill-rule="nonzero"`
  if shape.masked.is_empty() { return path_element(path, rule) }

  id = "holes-{shape.ink}"
  area = "x=\"{box[0]}\" y=\"{box[1]}\" width=\"{box[2]}\" height=\"{box[3]}\""
  holes = shape.masked.map(index => path_element([contours[index]], `fill="black"`)).join("")
  mask = "<mask id=\"{id}\">\n<rect {area} fill=\"white\"/>\n{holes}</mask>\n"
  mask + path_element(path, "{rule} mask=\"url(#{id})\"")
}

fn path_element(contours: [Contour], attributes: Str) -> Text {
  if contours.is_empty() { "" } else { "<path {attributes} d=\"{write_outline(contours)}\"/>\n" }
}

fn plain(number: F64) -> Text { number.round_to(6).without_exponent() }

pub fn checklist_of(title: Str, meters_wide: F64, findings: [Finding]) -> Text {
  count = findings.size.with_noun("thing", "things")
  heading = "{title}, {plain(meters_wide)} m wide: {count} to check\n"
  heading + findings.map(it => "- {it.title}. {it.detail}\n").join("")
}
