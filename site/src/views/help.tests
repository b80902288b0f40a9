import test_tabs { css, open_tab }
import ./helpers { box, caption, open_with, readout }

with test_tabs

test "the findings can be worked through from the keyboard, without skipping any" {
  tab = open_tab("/")
  tab.press("n")
  expect tab.texts(caption) == ["Joint 11"]
  tab.press("2")
  tab.press("n")
  expect tab.texts(caption) == ["Joint 38"]
  tab.press("m")
  tab.press("p")
  expect tab.texts(caption) == ["Joint 3"]
  expect tab.texts(css(".tally li")) == ["80 smooth", "7 corners", "2 accidents"]
  tab.press("p")
  expect tab.texts(css(".inspector h2")) == ["Mismatched corner"]
}

test "the cursors can be put on joints from the keyboard" {
  tab = open_with(box)
  for key in ["k", "a", "j", "j", "b"] { tab.press(key) }
  expect tab.texts(readout) == ["10 m along, through the start · 7.21 m apart · turns 90.0° left"]
}

test "shortcuts do nothing in a field or under the help" {
  tab = open_tab("/")
  tab.press_in(css(".wall input"), "1")
  tab.click("Help")
  expect tab.is_visible("Call this joint smooth")
  tab.press("1")
  tab.click("Close")
  expect tab.count(css(".ring.accident")) == 4
  tab.press("1")
  expect tab.count(css(".ring.accident")) == 3
}
