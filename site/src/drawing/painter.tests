// Says where a picture has ink, by SVG's own rules for filling. It knows nothing of holes.
import html
import ../rules/path_data { read_path_data }
import ../rules/point { Point }

// Path data, as many short lines.
pub data Edges { all: List<(Point, Point)> }

pub fn edges_of(path_data: Str) -> Edges {
  curves = read_path_data(path_data).flat_map(it => it) catch e { panic("{e.reason}") }
  Edges {
    all: curves.flat_map(curve => {
      List.filled_by(32, i => (curve.at(F64(i) / 32.0), curve.at(F64(i + 1) / 32.0)))
    }),
  }
}

fn Edges.winding(self, at: Point) -> Int {
  turned = @all.sum(((from, to)) => (from - at).turn_to(to - at))
  (turned.to_degrees() / 360.0).round().to_int_clamped()
}

// One filled path, and the paths that are black in its mask.
pub data Layer { edges: Edges, is_even_odd: Bool, masked: List<Edges> }

pub fn has_ink(layers: [Layer], at: Point) -> Bool {
  layers.any(layer => {
    winding = layer.edges.winding(at)
    is_filled = if layer.is_even_odd { winding % 2 != 0 } else { winding != 0 }
    is_filled and layer.masked.all(it => it.winding(at) == 0)
  })
}

pub fn layers_of(svg: Str) -> List<Layer> {
  var layers = List<Layer>(), masks = Map<Text, List<Edges>>(), open_mask: Text? = none
  var tokens = html.tokenizer(svg)
  loop {
    match tokens.next() else break {
      :start(tag) if tag.name == "mask" => open_mask = "url(#{tag.get("id") else ""})"
      :end(name) if name == "mask" => open_mask = none
      :start(tag) if tag.name == "path" and tag.get("fill") != "none" => {
        edges = edges_of(tag.get("d") else "")
        if open_mask is some(name) {
          masks.get_or_insert(name, []).push(edges)
          continue
        }

        masked = tag.get("mask").map(it => masks.get(it) else panic("there's no such mask"))
        is_even_odd = tag.get("fill-rule") == "evenodd"
        layers.push(Layer { edges, is_even_odd, masked: masked else [] })
      }
      else => {}
    }
  }

  layers
}
