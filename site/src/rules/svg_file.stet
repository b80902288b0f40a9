// Reads the paths of a whole SVG file.
import html
import ./curve { Curve }
import ./path_data { read_path_data }
import ./scanner { Problem }
import ./svg_entities { with_entities_written_out }
import ./svg_styles { Styles, styles_of }
import ./transform { Transform, read_transform }

// What's inside these isn't drawn where it stands.
const undrawn: List<Text> = ["defs", "clippath", "mask", "symbol", "pattern", "marker"]

const other_shapes: List<Text> = [
  "rect", "circle", "ellipse", "line", "polyline", "text", "use", "polygon", "image",
]

// So that the designer can be told, `left_out` counts the shapes that aren't paths, and `misplaced`
// the paths that are moved in a way that isn't followed here.
pub data SvgPaths { runs: List<List<Curve>> = [], left_out: Int = 0, misplaced: Int = 0 }

// Nothing inside an element that isn't drawn is, but a child can make itself visible again.
data Element {
  name: Text = "",
  transform: Transform = Transform {},
  is_drawn: Bool = true,
  is_visible: Bool = true,
  is_misplaced: Bool = false,
}

pub fn read_svg(file: Str) -> SvgPaths {
  expanded = with_entities_written_out(file)
  styles = styles_of(expanded.text)
  var found = SvgPaths {}, walk = Walk(expanded.text)
  while walk.next_tag() is some(tag) {
    element = found.add(tag, walk.open.last() else Element {}, styles) catch e {
      fail Problem {
        reason: "In this <{tag.name}>: {e.reason.replace(" here", "")}",
        at: expanded.offset_in_file(walk.token_start),
      }
    }

    if not tag.is_self_closing { walk.enter(element) }
  }

  if walk.is_cut_short() {
    fail Problem { reason: "This SVG is cut short, so part of it may be missing." }
  }

  found
}

// How far through a file the reading is: its latest token, and the elements that are still open.
// Only its own end tag closes an <svg>, so `is_in_svg` can outlast the one in `open`.
type Walk {
  text: Str,
  tokens: html.Tokenizer,
  token_start: Int = 0,
  token_end: Int = 0,
  open: List<Element> = [],
  is_in_svg: Bool = false,
}

fn Walk.new(text: Str) -> Walk { Walk { text, tokens: html.tokenizer(text) } }

// Goes on to the next start tag, and leaves the elements that end on the way.
fn Walk.next_tag(edit self) -> html.Tag? {
  loop {
    start = @tokens.position
    token = try @tokens.next()
    (@token_start, @token_end) = (start, @tokens.position)
    match take token {
      :start(tag) => return tag
      :end(name) => @leave(name)
      else => {}
    }
  }
}

fn Walk.enter(edit self, take element: Element) {
  if element.name == "svg" { @is_in_svg = true }
  @open.push(element)
}

fn Walk.leave(edit self, name: Str) {
  @open.truncate(@open.find_last_where(it => it.name == name) else @open.size)
  if name == "svg" { @is_in_svg = @open.any(it => it.name == "svg") }
}

// This is for when the tags have run out. The tokenizer drops one that never ends, which leaves
// some text after the last token.
fn Walk.is_cut_short(self) -> Bool {
  @is_in_svg or @token_end < @text.size or is_unfinished(@text[@token_start..])
}

// Whether the last token is a comment or a declaration with no end, or the very start of a tag.
fn is_unfinished(token: Str) -> Bool {
  if token.starts_with("<!--") { return not token.ends_with("-->") }
  if token.starts_with("<!") or token.starts_with("<?") { return not token.ends_with(">") }
  token.ends_with("<") or token.ends_with("</")
}

fn SvgPaths.add(edit self, tag: html.Tag, parent: Element, styles: Styles) -> Element {
  if not parent.is_drawn or undrawn.has(tag.name) or styles.get(tag, "display") == "none" {
    return Element { name: tag.name, is_drawn: false }
  }

  transform = parent.transform.after(read_transform(tag.get("transform") else ""))
  is_visible = match styles.get(tag, "visibility") else "inherit" {
    "visible" => true
    "hidden" | "collapse" => false
    else => parent.is_visible
  }

  is_misplaced = parent.is_misplaced or is_moved_otherwise(tag, styles)
  element = Element { name: tag.name, transform, is_visible, is_misplaced }
  if not is_visible { return element }

  if other_shapes.has(tag.name) { @left_out += 1 }
  if tag.name == "path" and tag.get("d") is some(path_data) and not path_data.is_blank() {
    if is_misplaced { @misplaced += 1 }
    for curves in read_path_data(path_data) {
      @runs.push(curves.map(curve => curve.moved(it => transform.apply(it))))
    }
  }

  element
}

// Whether more than its transform attribute places it. The outermost <svg> moves everything alike.
fn is_moved_otherwise(tag: html.Tag, styles: Styles) -> Bool {
  if tag.name == "svg" {
    if not tag.foreign { return false }
    if ["x", "y", "viewBox"].any(it => (tag.get(it) else "0") != "0") { return true }
  }

  written = (tag.get("transform") else "none").trim()
  if (styles.get(tag, "transform") else "none") != written { return true }
  written != "none"
    and ["transform-origin", "transform-box"].any(it => styles.get(tag, it) is not none)
}
