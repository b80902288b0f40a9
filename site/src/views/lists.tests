import test_tabs { BrowserTab, css, open_tab }
import ./helpers { bullet, call, caption, open_list, open_with }

with test_tabs

// A box whose corners have radii of 50, 50, 55 and 10.
const rounded_box = """
  M50 0 H550 a50 50 0 0 1 50 50 V345 a55 55 0 0 1 -55 55
  H10 a10 10 0 0 1 -10 -10 V50 a50 50 0 0 1 50 -50
  """

fn column(tab: BrowserTab, number: Int) -> List<Text> {
  tab.texts(css(".joint-table tbody td:nth-child({number})"))
}

test "the findings list accidents, flat spots and odd corners, and each leads to its place" {
  tab = open_tab("/")
  expect tab.texts(css(".finding b")) == [
    "Kink of 2.6°", "Kink of 1.3°", "Kink of 3.4°", "Curvature jump", "Flat spot",
    "Corner radius 12% too wide", "Corner radius 11% too tight",
  ]

  tab.click(css(".finding small", text: "Joint 61, at 2032, 338"))
  expect tab.texts(caption) == ["Joint 61"] and tab.attribute("Contour 6", "aria-pressed") == "true"
}

test "the tally counts each joint once, by the designer's call where there is one" {
  tab = open_with(bullet)
  expect tab.texts(css(".tally li")) == ["3 smooth", "2 corners", "0 accidents"]
  expect tab.is_visible("Nothing to check.")
  call(tab, "Accident")
  expect tab.texts(css(".tally li")) == ["3 smooth", "1 corner", "1 accident"]
  expect not tab.is_visible("Nothing to check.")
}

test "reversing leaves the same joints flagged" {
  tab = open_tab("/")
  tab.click(each("Sondel", "KELVIT", "luelle"))
  rows = css(".finding.accident, .tally li")
  before = tab.texts(rows)
  tab.click("Reverse direction")
  expect before.size > 3 and tab.texts(rows) == before
}

test "the table has every joint, sorts by the size of the break, and leads to a joint" {
  tab = open_with("M0 0 H300 L600 30 V400 a50 50 0 0 1 -50 50")
  open_list(tab, "Joints")
  expect column(tab, 2) == ["Accident", "Corner", "Smooth"]
  tab.click(css("th button", text: "Break"))
  expect column(tab, 1) == ["4", "2", "3"] and column(tab, 3) == ["0.0°", "5.7°", "84°"]
  tab.click(css(`button[aria-label="Joint 3"]`))
  call(tab, "Smooth")
  expect column(tab, 2) == ["Smooth", "Accident", "Smooth"]
    and column(tab, 4) == ["Shape", "Shape", "You"]
}

test "corners are grouped by radius, and an odd one leads to its place" {
  tab = open_with(rounded_box)
  expect tab.texts(css(".finding small")) == ["550 mm, not 500 mm, at 583.9, 383.9"]
  open_list(tab, "Radii")
  expect tab.texts(css(".group h3")) == ["Radius 100 mm 10 units", "Radius 500 mm 50 units"]
  expect tab.texts(css(".group p"))
    == ["1 corner, with none like it", "3 corners, of which 1 doesn't match"]
  tab.click("Corner of radius 550 mm")
  expect tab.texts(css(".inspector .explanation")) == [
    "Its mean radius is 550 mm (55 units), where the usual one in its group is 500 mm (50 units).",
  ]
}

test "lists with nothing in them say so" {
  tab = open_with("M0 0 H600")
  open_list(tab, "Joints")
  expect tab.is_visible("This outline has no joints.")
  open_list(tab, "Radii")
  expect tab.is_visible("This outline has no rounded corners.")
}
