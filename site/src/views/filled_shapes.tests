import test_tabs { BrowserTab, css, open_tab }
import ../drawing/camera { fitting }
import ../drawing/painter { Edges, Layer, edges_of, has_ink, layers_of }
import ../rules/bounds { bounds_of }
import ../rules/fixtures { contours_of, specked_box }
import ../rules/point { Point, point }
import ../rules/reading { write_outline }
import ../rules/survey { outline_bounds }
import ../rules/wordmarks { Wordmark }
import ./helpers { download, open_with, paste_outline }

with test_tabs

data Sample { text: Text, inked: List<Point>, bare: List<Point> = [] }

const ring = "M0 0H300V300H0Z M60 60H240V240H60Z"
const tee = `<svg><path d="M0 0H300V60H0Z"/><path d="M120 0H180V400H120Z"/></svg>`

fn solid_tee(text: Str) -> Sample { Sample { text, inked: [point(150.0, 30.0)] } }

fn ring_and_bar(hole: Str) -> Sample {
  Sample {
    text: "M0 0H300V300H0Z {hole} M200 130H600V170H200Z",
    inked: [30.0, 220.0, 270.0, 500.0].map(x => point(x, 150.0)),
    bare: [point(150.0, 150.0), point(220.0, 100.0)],
  }
}

const samples: List<Sample> = [
  solid_tee(tee),
  solid_tee(tee.replace("M120 0H180V400H120Z", "M120 0V400H180V0Z")),
  solid_tee("M0 0H300V60H0Z M120 0H180V400H120Z"),
  solid_tee("M0 0H300V60H0Z M120 0V400H180V0Z"),
  ring_and_bar("M60 60H240V240H60Z"),
  ring_and_bar("M60 60V240H240V60Z"),
  Sample {
    text: "M0 0H600V600H0Z M100 100H500V500H100Z M200 200H400V400H200Z",
    inked: [point(50.0, 300.0), point(300.0, 300.0)],
    bare: [point(150.0, 300.0)],
  },
  Sample {
    text: "M0 0 H300 V100 H100 V-100 H200 V300 H0 Z",
    inked: [point(150.0, 50.0), point(150.0, -50.0)],
    bare: [point(250.0, 200.0)],
  },
  Sample { text: "{ring} {ring}", inked: [point(30.0, 150.0)], bare: [point(150.0, 150.0)] },

  // These two need masks: holes that overlap, and a hole where a contour runs over its own ink.
  Sample {
    text: "{ring} M20 20H100V100H20Z",
    inked: [point(30.0, 150.0)],
    bare: [30.0, 80.0, 150.0].map(it => point(it, it)),
  },
  Sample {
    text: "M0 0 H300 V100 H100 V-100 H200 V300 H0 Z M110 10H190V90H110Z",
    inked: [point(105.0, 50.0)],
    bare: [point(150.0, 50.0)],
  },
]

fn Sample.expect_of(self, is_inked: fn(Point) -> Bool) {
  expect @inked.filter(it => not is_inked(it)) == []
  expect @bare.filter(it => is_inked(it)) == []
}

// What's filled in one of the page's pictures.
fn layers_in(tab: BrowserTab, picture: Str) -> List<Layer> {
  paths = "{picture} .letters > path"
  List.filled_by(tab.count(css(paths)), i => {
    mask = tab.attribute(css("{paths}:nth-of-type({i + 1})"), "mask")
    id = mask.map(it => it.replace("url(", "").replace(")", ""))
    holes = id.map(it => "{picture} {it} > rect[fill=white] ~ path[fill=black]")
    masked = holes.map(it => List.filled_by(tab.count(css(it)), j => nth_edges(tab, it, j)))
    Layer { edges: nth_edges(tab, paths, i), is_even_odd: false, masked: masked else [] }
  })
}

fn nth_edges(tab: BrowserTab, paths: Str, index: Int) -> Edges {
  edges_of(tab.attribute(css("{paths}:nth-of-type({index + 1})"), "d") else "")
}

fn Sample.expect_in(self, tab: BrowserTab, picture: Str, camera: Camera) {
  layers = layers_in(tab, picture)
  @expect_of(at => has_ink(layers, camera.project(at)))
}

test "overlapping ink is solid and holes are bare, in every picture and in either direction" {
  set_time_limit(120s)
  sample = each(samples)
  bounds = bounds_of(contours_of(sample.text).flat_map(contour => contour.nodes.map(it => it.at)))
  tab = open_tab("/")
  tab.paste(css("h1"), sample.text)
  sample.expect_in(tab, ".preview", fitting(bounds, 180.0, 180.0))
  tab.click("Unroll it")

  // The magnifier starts at 0, 0, and its 320 pixels show 0.4 of the outline's shorter side.
  glass = Camera { center: Point {}, scale: 800.0 / min(bounds.width(), bounds.height()) }
  for _ in 0..2 {
    sample.expect_in(tab, ".stage", fitting(bounds, 900.0, 300.0))
    sample.expect_in(tab, ".glass", glass)
    downloaded = layers_of(download(tab))
    sample.expect_of(at => has_ink(downloaded, at))
    tab.click("Reverse direction")
  }
}

test "overlaps and copies keep their contours and corners, and so does the download" {
  (text, contours, corners) = each((tee, 2, 8), ("{ring} {ring}", 4, 16))
  tab = open_with(text)
  for _ in 0..2 {
    expect tab.count(css(".strip button")) == contours
    expect tab.texts(css(".tally li")) == ["0 smooth", "{corners} corners", "0 accidents"]
    paste_outline(tab, download(tab))
  }
}

fn Sample.expect_kept(self, tab: BrowserTab) {
  @expect_in(tab, ".stage", fitting(outline_bounds(contours_of(@text)), 900.0, 300.0))
  downloaded = layers_of(download(tab))
  @expect_of(at => has_ink(downloaded, at))
}

fn accidents(tab: BrowserTab) -> Text { tab.texts(css(".tally .accident")).join("") }

// As an export with a fill and a stroke has it.
fn sondel_twice() -> Sample {
  Sample {
    text: write_outline(Wordmark.sondel.contours() + Wordmark.sondel.contours()),
    inked: [point(480.0, 535.0), point(660.0, 490.0)],
    bare: [point(872.0, 490.0)],
  }
}

test "a mend that would erase a letter isn't made, and the panel says why" {
  set_time_limit(120s)
  tab = open_with(sondel_twice().text)
  expect tab.texts(css(".inspector h2")) == ["Joint 3"]
  tab.press("m")
  sondel_twice().expect_kept(tab)
  expect tab.has_text(css(".inspector"), "would turn a shape into a hole")
  expect not tab.is_visible("Mend it") and tab.is_disabled("Undo")
}

test "Mend all still mends a wordmark and its copy" {
  set_time_limit(120s)
  tab = open_with(sondel_twice().text)
  tab.click("Mend all")
  tab.type("Allowance", "100")
  expect tab.has_text(css("dialog .outcome"), "None of the 8 accidents would be left.")
  tab.click("Mend them")
  expect accidents(tab) == "0 accidents"
  sondel_twice().expect_kept(tab)
}

fn box_and_copy(other: Str) -> Sample {
  Sample { text: "{specked_box} {other}", inked: [point(300.0, 200.0)] }
}

fn box_and_hole(tip: Str) -> Sample {
  Sample {
    text: "{specked_box} M{tip} 200 L300 100 V300 Z",
    inked: [point(100.0, 200.0)],
    bare: [point(400.0, 200.0)],
  }
}

test "Mend all and a mended paste keep the ink and the holes, and leave what the dialog says" {
  set_time_limit(120s)
  (sample, said, left) = each(
    (box_and_copy("M0 0 V400 H600.1 V0 H600 Z"), "2 of the 4", 2),
    (box_and_copy(specked_box), "None of the 4", 0),
    (box_and_hole("600.1"), "All 2", 2),
    (box_and_hole("500"), "None of the 2", 0),
  )

  (tab, is_ticked) = (open_tab("/"), each(false, true))
  tab.paste(css("h1"), sample.text)
  tab.click(if is_ticked { "Mend all within 2 mm" } else { "Unroll it" })
  if not is_ticked { tab.click("Mend all") }
  forecast = tab.texts(css("dialog [role=status]")).join(" ")
  confirm = if is_ticked { "Unroll it" } else { "Mend them" }
  tab.click(if tab.is_disabled(confirm) { "Cancel" } else { confirm })
  sample.expect_kept(tab)
  expect forecast.contains("{said} accidents would be left.")
    and accidents(tab) == "{left} accidents"
}
