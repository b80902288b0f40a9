import test_tabs { css, open_tab }
import ./helpers { caption, open_with }

with test_tabs

const zoom_out = css(`.magnifier [aria-label="Zoom out"]`)

test "the magnifier starts on the first accident, with the kink's two directions drawn" {
  tab = open_tab("/")
  expect tab.texts(caption) == ["Joint 3"] and tab.count(css(".tangent")) == 2
  tab.click("KELVIT")
  expect tab.texts(caption) == ["Joint 61"]
}

test "it previews what the pointer is over, and stays there after a click" {
  tab = open_tab("/")
  tab.hover(css(".ring.flat"))
  expect tab.texts(caption) == ["Straight"]
  tab.hover(css("h1"))
  expect tab.texts(caption) == ["Joint 3"]
  tab.click(css(".ring.flat"))
  tab.hover(css("h1"))
  expect tab.texts(caption) == ["Straight"]
}

// Sondel is 3,150 units wide and 742 high, so at 6 m wide the magnifier starts 565 mm across.
test "the scale bar follows the zoom, which has an end" {
  tab = open_tab("/")
  expect tab.texts(css(".scale-bar text")) == ["100 mm"]
  tab.click(zoom_out)
  expect tab.texts(css(".scale-bar text")) == ["200 mm"] and tab.is_disabled(zoom_out)
}

// The drawing is shown at 1.5 times about (300, 10), and the magnifier at 16 times about the kink.
test "the ring, the lens and the magnifier are all centered on the kink" {
  tab = open_with("M0 0 C50 0 100 0 150 0 L600 20")
  expect tab.attribute(css(".ring.accident"), "transform") == "translate(-225.00 -15.00)"
  expect tab.attribute(css(".lens"), "transform") == "translate(-225.00 -15.00)"
  expect (tab.attribute(css(".glass .edge"), "d") else "").starts_with(
    "M-2400.00 0.00C-1600.00 0.00"
  )
}

test "on a small sign, the scale bar still gives its length at the closest zoom" {
  tab = open_tab("/")
  tab.type(css(".wall input"), "0.1")
  tab.press("enter")
  zoom_in = css(`.magnifier [aria-label="Zoom in"]`)
  while tab.is_enabled(zoom_in) { tab.click(zoom_in) }
  expect tab.texts(css(".scale-bar text")) == ["0.02 mm"]
}
