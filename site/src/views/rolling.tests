import test_tabs { css, wait }
import ./helpers { box, open_with, trace }

with test_tabs

test "the contour touches the axis at the loupe, turned so that it heads along it" {
  tab = open_with(box)
  for _ in 0..8 { tab.press_in(trace, "shift+right") }
  expect tab.attribute(css(".track path"), "transform") == "translate(400.0 0) rotate(90.0)"
  expect (tab.attribute(css(".track path"), "d") else "").starts_with("M-300.00 100.00")
}

test "Unroll travels to the end of the contour, and stops" {
  tab = open_with("M0 400 H600 V0")
  tab.set_frame_rate(10)
  tab.click("Unroll")
  wait(4s)
  expect tab.is_visible("Stop")
  wait(6s)
  expect tab.is_visible("Unroll") and tab.attribute(trace, "aria-valuetext") == "10 m"
}

test "going somewhere else stops it" {
  tab = open_with(box)
  tab.click("Unroll")
  wait(1s)
  tab.press_in(trace, "home")
  wait(1s)
  expect tab.is_visible("Unroll") and tab.attribute(trace, "aria-valuetext") == "0 mm"
}
