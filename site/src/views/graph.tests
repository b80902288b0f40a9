import test_tabs { BrowserTab, css, open_tab }
import ./helpers {
  box, bullet, call, caption, click_graph, open_with, overlaps, percent, readout, trace,
}

with test_tabs

const zoom_in = css(`.unrolled [aria-label="Zoom in"]`)

fn line_points(tab: BrowserTab) -> List<(F64, F64)> {
  path = tab.attribute(css(".trace .line"), "d") else ""
  path[1..].split('L').list().map(pair => {
    (x, y) = pair.cut(' ')
    (x.to_float() else panic("no x"), (y else "").to_float() else panic("no y"))
  })
}

test "an arc is a plateau at its radius, over just its own stretch, and lines lie on the axis" {
  tab = open_with(bullet)
  axis = percent(tab, css(".level.axis"), "top")
  one_meter = percent(tab, css(".level", text: "R 1 m"), "top")
  expect one_meter < axis

  raised = line_points(tab).filter(((_, y)) => (y - axis).abs() > 0.01)
  level = line_points(tab).filter(it => not raised.has(it))
  expect raised.all(((x, y)) => 33.0 <= x <= 53.8 and (y - one_meter).abs() < 1.5)
  expect level.map(((x, _)) => x.to_fixed(1)) == ["0.0", "33.0", "53.8", "86.8", "86.8", "100.0"]
}

test "the axis is marked in distances on the wall, and corners with their angles" {
  tab = open_with(box)
  expect tab.texts(css(".milestone")) == ["0 mm", "5 m", "10 m", "15 m"]
  expect percent(tab, css(".milestone", text: "5 m"), "left").is_near(25.0, 0.01)
  expect tab.texts(css(".angle")) == ["90°", "90°", "90°", "90°"]
}

test "a kink has a post at its distance" {
  tab = open_with("M0 0 H150 L600 20")
  expect tab.texts(css(".note")) == ["Kink of 2.5°"]
  expect percent(tab, css(".post"), "left").is_near(24.98, 0.01)
}

test "the magnifier follows the graph, and snaps to a joint" {
  tab = open_with(bullet)
  tab.point_at(trace, 15.0, 50.0)
  expect tab.texts(caption) == ["Straight"]
  tab.point_at(trace, 33.3, 50.0)
  expect tab.texts(caption) == ["Joint 2"]
  click_graph(tab, 38.2)
  tab.hover(css("h1"))
  expect tab.texts(caption) == ["Bends left, radius 1.01 m"]
}

test "the arrow keys go round a closed outline, and stop at the end of an open one" {
  tab = open_with(box)
  tab.press_in(trace, "left")
  expect tab.attribute(trace, "aria-valuetext") == "19.9 m"

  open = open_with("M0 400 H600 V0")
  open.press_in(trace, "left")
  expect open.attribute(trace, "aria-valuetext") == "0 mm"
}

test "a zoomed graph scrolls, and follows the loupe" {
  tab = open_with(box)
  tab.click(zoom_in)
  expect tab.texts(css(".milestone")) == ["0 mm", "2 m", "4 m", "6 m", "8 m"]
  tab.press_in(trace, "left")
  expect tab.texts(css(".milestone")) == ["10 m", "12 m", "14 m", "16 m", "18 m"]
  tab.type("Scroll the graph", "0.5")
  expect tab.texts(css(".milestone")) == ["6 m", "8 m", "10 m", "12 m", "14 m"]
}

test "the zoom and the cursors outlast a call and its Undo, but not opening another outline" {
  tab = open_tab("/")
  tab.click("KELVIT")
  whole_kelvit = tab.texts(css(".milestone"))
  tab.click("Sondel")
  tab.click(zoom_in)
  for key in ["a", "j", "b"] { tab.press(key) }
  zoomed = tab.texts(css(".milestone"))
  call(tab, "Corner")
  tab.click("Undo")
  expect tab.is_visible("Scroll the graph") and tab.texts(css(".milestone")) == zoomed
  expect tab.texts(readout) == ["643 mm along · 594 mm apart · turns 70.9° left"]
  tab.click("KELVIT")
  expect not tab.is_visible("Scroll the graph") and tab.texts(css(".milestone")) == whole_kelvit
  expect whole_kelvit[0] == "0 mm" and tab.count(css(".flag")) == 0
}

// Four of its corners are 6 apart, in a lap of 1812.
const tabbed = "M0 0 H600 V300 H310 V306 H304 V300 H0 Z"

// How far across the graph each angle's middle is, in percent.
fn angle_positions(tab: BrowserTab) -> List<Text> {
  plot = tab.bounding_box(trace)
  middles = tab.bounding_boxes(css(".angle")).map(it => it.x + it.width / 2.0)
  middles.map(x => (100.0 * (x - plot.x) / plot.width).abs().to_fixed(0))
}

test "a crowded angle is left out, and those with room are shown" {
  tab = open_with(tabbed)
  tab.resize(each(1440, 390), 900)
  expect overlaps(tab.bounding_boxes(css(".angle"))) == 0
  expect angle_positions(tab) == ["0", "33", "50", "66", "83"]
  expect tab.texts(css(".angle")).all(it => it == "90°")
}

test "zooming in brings back the angles that were left out" {
  tab = open_with(tabbed)
  tab.resize(1440, 900)
  for _ in 0..4 { tab.click("Next joint") }
  expect tab.has_text(css(".inspector"), "310, 306")
  if each(false, true) { tab.click("Reverse direction") }
  while tab.is_enabled(zoom_in) { tab.click(zoom_in) }
  expect tab.texts(css(".angle")) == ["90°", "90°", "90°", "90°"]
  expect overlaps(tab.bounding_boxes(css(".angle"))) == 0
}

test "however many corners there are, each that has room shows its angle" {
  tab = open_with("M0 0" + "h50 v50".repeat(10))
  tab.resize(1440, 900)
  expect tab.count(css(".angle")) == 19
  tab.resize(390, 900)
  expect tab.count(css(".angle")) == 10
}
