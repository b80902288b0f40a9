// Reads back where the page's pictures have ink, for the tests that check that.
import test_tabs { BrowserTab, css }
import ../drawing/camera { Camera }
import ../drawing/painter { Edges, Layer, edges_of, has_ink }
import ../rules/point { Point }

// An outline, with some points that should have ink and some that shouldn't.
pub data Sample { text: Text, inked: List<Point>, bare: List<Point> = [] }

pub fn Sample.expect_of(self, is_inked: fn(Point) -> Bool) {
  expect @inked.filter(it => not is_inked(it)) == []
  expect @bare.filter(it => is_inked(it)) == []
}

// What's filled in one of the page's pictures.
fn layers_in(tab: BrowserTab, picture: Str) -> List<Layer> {
  paths = "{picture} .letters > path"
  List.filled_by(tab.count(css(paths)), i => {
    mask = tab.attribute(css("{paths}:nth-of-type({i + 1})"), "mask")
    id = mask.map(it => it.replace("url(", "").replace(")", ""))
    holes = id.map(it => "{picture} {it} > rect[fill=white] ~ path[fill=black]")
    masked = holes.map(it => List.filled_by(tab.count(css(it)), j => nth_edges(tab, it, j)))
    Layer { edges: nth_edges(tab, paths, i), is_even_odd: false, masked: masked else [] }
  })
}

fn nth_edges(tab: BrowserTab, paths: Str, index: Int) -> Edges {
  edges_of(tab.attribute(css("{paths}:nth-of-type({index + 1})"), "d") else "")
}

pub fn Sample.expect_in(self, tab: BrowserTab, picture: Str, camera: Camera) {
  layers = layers_in(tab, picture)
  @expect_of(at => has_ink(layers, camera.project(at)))
}
