import test_tabs { BrowserTab, css, open_tab }
import ./helpers { box, call, open_list, open_with }

with test_tabs

// How many accidents, flat spots and mismatched corners are ringed.
fn rings(tab: BrowserTab) -> List<Int> {
  ["accident", "flat", "mismatch"].map(kind => Int(tab.count(css(".ring.{kind}"))))
}

test "each tolerance changes its own findings, is remembered, and can be put back" {
  tab = open_tab("/")
  open_list(tab, "Tolerances")
  tab.type("Smallest kink", "2000")
  expect rings(tab) == [3, 1, 2]
  tab.type("Largest jump in radius", "100")
  expect rings(tab) == [2, 1, 2]
  tab.type("Radii that nearly agree", "5")
  tab.reload()
  open_list(tab, "Tolerances")
  expect rings(tab) == [2, 1, 0] and tab.texts(css("output")) == ["2.0°", "12°", "10.0×", "5%"]
  tab.click("Use the usual tolerances")
  expect rings(tab) == [4, 1, 2]
}

test "no tolerance changes the designer's call" {
  tab = open_with("M0 0 H300 L600 45")
  open_list(tab, "Tolerances")
  tab.type("Smallest corner", "5000")
  expect rings(tab) == [0, 0, 0]
  tab.click("Next joint")
  call(tab, "Accident")
  tab.type("Smallest corner", "6000")
  expect rings(tab) == [1, 0, 0]
}

test "sizes follow the width of the sign, which has to be sensible" {
  tab = open_with(box)
  width = css(".wall input")
  tab.type(width, "12")
  tab.press("enter")
  expect tab.texts(css(".milestone")) == ["0 mm", "10 m", "20 m", "30 m"]
  tab.type(width, each("0", "-3", "wide", ""))
  tab.press("enter")
  expect tab.texts(css(".milestone")) == ["0 mm", "10 m", "20 m", "30 m"]
}
