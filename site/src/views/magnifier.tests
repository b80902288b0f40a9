import test_tabs { css, open_tab }
import ./helpers { caption }

with test_tabs

const zoom_out = css(`.magnifier [aria-label="Zoom out"]`)

test "the magnifier starts on the first accident, with the kink's two directions drawn" {
  tab = open_tab("/")
  expect tab.texts(caption) == ["Joint 3"] and tab.count(css(".tangent")) == 2
  tab.click("KELVIT")
  expect tab.texts(caption) == ["Joint 61"]
}

test "it previews what the pointer is over, and stays there after a click" {
  tab = open_tab("/")
  tab.hover(css(".ring.flat"))
  expect tab.texts(caption) == ["Straight"]
  tab.hover(css("h1"))
  expect tab.texts(caption) == ["Joint 3"]
  tab.click(css(".ring.flat"))
  tab.hover(css("h1"))
  expect tab.texts(caption) == ["Straight"]
}

// Sondel is 3,150 units wide and 742 high, so at 6 m wide the magnifier starts 565 mm across.
test "the scale bar follows the zoom, which has an end" {
  tab = open_tab("/")
  expect tab.texts(css(".scale-bar text")) == ["100 mm"]
  tab.click(zoom_out)
  expect tab.texts(css(".scale-bar text")) == ["200 mm"] and tab.is_disabled(zoom_out)
}
