import test_tabs { css, open_tab }

with test_tabs

test "the strip has every contour with its faults, and chooses the one to graph" {
  tab = open_tab("/")
  expect tab.count(css(".strip button")) == 9 and tab.count(css(".tick.accident")) == 4
  expect tab.texts(css(".note")) == ["R 42.9 mm", "Kink of 2.6°", "Kink of 1.3°"]
  tab.click("Contour 2")
  expect tab.texts(css(".note")) == ["Flat spot"]
  expect tab.attribute("Contour 2", "aria-pressed") == "true"
}
