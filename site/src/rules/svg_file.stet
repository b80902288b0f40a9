// Reads the paths of a whole SVG file.
import html
import ./curve { Curve }
import ./path_data { read_path_data }
import ./scanner { Problem }
import ./transform { Transform, read_transform }

// What's inside these isn't drawn where it stands.
const undrawn: List<Text> = ["defs", "clippath", "mask", "symbol", "pattern", "marker"]

const other_shapes: List<Text> = [
  "rect", "circle", "ellipse", "line", "polyline", "text", "use", "polygon",
]

// `left_out` counts the shapes that aren't paths, so that the designer can be told.
pub data SvgPaths { runs: List<List<Curve>> = [], left_out: Int = 0 }

data Element { name: Text = "", transform: Transform = Transform {}, is_drawn: Bool = true }

pub fn read_svg(text: Str) -> SvgPaths {
  var found = SvgPaths {}, open = List<Element>(), tokens = html.tokenizer(text)
  loop {
    tag_start = tokens.position
    match tokens.next() else break {
      :start(tag) => {
        element = found.add(tag, open.last() else Element {}) catch e {
          fail Problem {
            reason: "In this <{tag.name}>: {e.reason.replace(" here", "")}",
            at: tag_start,
          }
        }

        if not tag.is_self_closing { open.push(element) }
      }
      :end(name) => open.truncate(open.find_last_where(it => it.name == name) else open.size)
      else => {}
    }
  }

  found
}

fn SvgPaths.add(edit self, tag: html.Tag, parent: Element) -> Element {
  if not parent.is_drawn or undrawn.has(tag.name) or is_hidden(tag) {
    return Element { name: tag.name, is_drawn: false }
  }

  transform = parent.transform.after(read_transform(tag.get("transform") else ""))
  if other_shapes.has(tag.name) { @left_out += 1 }
  if tag.name == "path" and tag.get("d") is some(path_data) and not path_data.is_blank() {
    for curves in read_path_data(path_data) {
      @runs.push(curves.map(curve => curve.moved(it => transform.apply(it))))
    }
  }

  Element { name: tag.name, transform }
}

fn is_hidden(tag: html.Tag) -> Bool {
  tag.get("display") == "none"
    or (tag.get("style") else "").replace(" ", "").contains("display:none")
}
