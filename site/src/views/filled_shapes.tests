import test_tabs { css, open_tab }
import ../drawing/camera { fitting }
import ../drawing/painter { has_ink, layers_of }
import ../rules/bounds { bounds_of }
import ../rules/fixtures { contours_of }
import ../rules/point { Point, point }
import ./helpers { download, open_with, paste_outline }
import ./ink_samples { Sample }

with test_tabs

const ring = "M0 0H300V300H0Z M60 60H240V240H60Z"
const tee = `<svg><path d="M0 0H300V60H0Z"/><path d="M120 0H180V400H120Z"/></svg>`

fn solid_tee(text: Str) -> Sample { Sample { text, inked: [point(150.0, 30.0)] } }

fn ring_and_bar(hole: Str) -> Sample {
  Sample {
    text: "M0 0H300V300H0Z {hole} M200 130H600V170H200Z",
    inked: [30.0, 220.0, 270.0, 500.0].map(x => point(x, 150.0)),
    bare: [point(150.0, 150.0), point(220.0, 100.0)],
  }
}

const samples: List<Sample> = [
  solid_tee(tee),
  solid_tee(tee.replace("M120 0H180V400H120Z", "M120 0V400H180V0Z")),
  solid_tee("M0 0H300V60H0Z M120 0H180V400H120Z"),
  solid_tee("M0 0H300V60H0Z M120 0V400H180V0Z"),
  ring_and_bar("M60 60H240V240H60Z"),
  ring_and_bar("M60 60V240H240V60Z"),
  Sample {
    text: "M0 0H600V600H0Z M100 100H500V500H100Z M200 200H400V400H200Z",
    inked: [point(50.0, 300.0), point(300.0, 300.0)],
    bare: [point(150.0, 300.0)],
  },
  Sample {
    text: "M0 0 H300 V100 H100 V-100 H200 V300 H0 Z",
    inked: [point(150.0, 50.0), point(150.0, -50.0)],
    bare: [point(250.0, 200.0)],
  },
  Sample { text: "{ring} {ring}", inked: [point(30.0, 150.0)], bare: [point(150.0, 150.0)] },

  // These two need masks: holes that overlap, and a hole where a contour runs over its own ink.
  Sample {
    text: "{ring} M20 20H100V100H20Z",
    inked: [point(30.0, 150.0)],
    bare: [30.0, 80.0, 150.0].map(it => point(it, it)),
  },
  Sample {
    text: "M0 0 H300 V100 H100 V-100 H200 V300 H0 Z M110 10H190V90H110Z",
    inked: [point(105.0, 50.0)],
    bare: [point(150.0, 50.0)],
  },
]

test "overlapping ink is solid and holes are bare, in every picture and in either direction" {
  set_time_limit(120s)
  sample = each(samples)
  bounds = bounds_of(contours_of(sample.text).flat_map(contour => contour.nodes.map(it => it.at)))
  tab = open_tab("/")
  tab.paste(css("h1"), sample.text)
  sample.expect_in(tab, ".preview", fitting(bounds, 180.0, 180.0))
  tab.click("Unroll it")

  // The magnifier starts at 0, 0, and its 320 pixels show 0.4 of the outline's shorter side.
  glass = Camera { center: Point {}, scale: 800.0 / min(bounds.width(), bounds.height()) }
  for _ in 0..2 {
    sample.expect_in(tab, ".stage", fitting(bounds, 900.0, 300.0))
    sample.expect_in(tab, ".glass", glass)
    downloaded = layers_of(download(tab))
    sample.expect_of(at => has_ink(downloaded, at))
    tab.click("Reverse direction")
  }
}

test "overlaps and copies keep their contours and corners, and so does the download" {
  (text, contours, corners) = each((tee, 2, 8), ("{ring} {ring}", 4, 16))
  tab = open_with(text)
  for _ in 0..2 {
    expect tab.count(css(".strip button")) == contours
    expect tab.texts(css(".tally li")) == ["0 smooth", "{corners} corners", "0 accidents"]
    paste_outline(tab, download(tab))
  }
}
