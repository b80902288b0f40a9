// The outlines and steps that the page tests share. More outlines are in rules/fixtures.tests.
import json
import test_tabs { BoundingBox, BrowserTab, css, open_tab }
import ../rules/fixtures { Move, contours_of, driven }
import ../rules/shelf { Shelf, Version }

// These shapes are 600 units wide, so on a wall of 6 m each unit is 10 mm.

// From the bottom left, counterclockwise: 500 of line, a half circle of radius 100, 500 of line
// and 200 down. That's 1514 in all.
pub const bullet = "M0 200 H500 A100 100 0 0 0 500 0 H0 Z"

// A box that's 2000 round, counterclockwise from the bottom left.
pub const box = "M0 400 H600 V0 H0 Z"

// Strokes whose findings fall on each other, or on a joint: a flat spot in a mismatched corner, a
// mismatched corner in two halves, and flat spots with a smooth joint or a kink in the middle.
pub fn overlapping_findings() -> Text {
  (side, bowl) = (Move.ahead(200.0), Move.round(300.0, 90.0))
  var strokes = List<List<Move>>()
  for radius in [20.0, 20.1, 22.0] {
    half = Move.round(radius, 45.0)
    strokes.push([side, half, :round(2.75 * radius, 10.0), half, side])
    strokes.push([side, :round(5.0 * radius, 120.0), side])
  }

  strokes.push([bowl, :ahead(20.0), :ahead(20.0), bowl])
  strokes.push([bowl, :ahead(25.0), :pivot(2.0), :ahead(25.0), bowl])
  strokes.map(it => driven(it).path_data()).join(" ")
}

pub const readout = css(".readout p")
pub const trace = css(".trace")
pub const caption = css(".magnifier .caption")

// Opens the page on an outline, as if it had been pasted on an earlier visit.
pub fn open_with(path_data: Str) -> BrowserTab {
  shelf = Shelf {
    open: :pasted,
    versions: [Version { source: :pasted, contours: contours_of(path_data) }],
  }

  tab = open_tab("/")
  tab.store(:local, "outline-unrolled.shelf", json.encode(shelf))
  tab.reload()
  tab
}

pub fn paste_outline(tab: BrowserTab, text: Str) {
  tab.paste(css("h1"), text)
  tab.click("Unroll it")
}

pub fn download(tab: BrowserTab) -> Text {
  for button in ["More", "Download as SVG"] { tab.click(button) }
  (tab.downloads().last() else panic("nothing was downloaded")).text()
}

pub fn tally(tab: BrowserTab) -> Text { tab.texts(css(".tally li")).join(", ") }

// The title and the detail of each row.
pub fn to_check(tab: BrowserTab) -> List<Text> { tab.texts(css(".finding b, .finding small")) }

// A number from an element's style, such as the 25 of "left: 25%".
pub fn percent(tab: BrowserTab, target: Str, property: Str) -> F64 {
  style = tab.attribute(target, "style") else panic("it has no style")
  (_, rest) = style.replace(" ", "").cut_text("{property}:")
  (rest else "").cut('%').0.to_float() else panic("it has no such percentage")
}

// How many pairs of them overlap.
pub fn overlaps(boxes: [BoundingBox]) -> Int {
  List.filled_by(boxes.size, i => boxes[..i].count(it => it.overlaps(boxes[i]))).sum(it => Int(it))
}

pub fn open_list(tab: BrowserTab, name: Str) { tab.click(css("[role=tab]", showing: name)) }

pub fn go_to_joint(tab: BrowserTab, number: Int) {
  open_list(tab, "Joints")
  tab.click(css("button[aria-label=\"Joint {number}\"]"))
}

// The numbers in the table of joints. This leaves To check showing.
pub fn joint_numbers(tab: BrowserTab) -> List<Text> {
  open_list(tab, "Joints")
  numbers = tab.texts(css(".joint-table tbody td:nth-child(1)"))
  open_list(tab, "To check")
  numbers
}

pub fn set_wall(tab: BrowserTab, meters: Str) {
  tab.type(css(".wall input"), meters)
  tab.press("enter")
}

// Makes a call on the panel's joint. The word is "Smooth", "Corner", "Accident" or "Auto".
pub fn call(tab: BrowserTab, word: Str) { tab.click(css(".inspector button", text: word)) }

pub fn drag_graph(tab: BrowserTab, from: F64, to: F64) {
  tab.point_at(trace, from, 60.0)
  tab.pointer_down()
  tab.point_at(trace, to, 60.0)
  tab.pointer_up()
}

pub fn click_graph(tab: BrowserTab, x: F64) {
  tab.point_at(trace, x, 60.0)
  tab.pointer_down()
  tab.pointer_up()
}
