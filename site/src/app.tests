import test_tabs { css, open_tab }

with test_tabs

test "each wordmark is drawn with its own faults ringed" {
  tab = open_tab("/")
  rings = [css(".ring.accident"), css(".ring.flat"), css(".ring.mismatch")]
  expect rings.map(it => tab.count(it)) == [4, 1, 2]
  tab.click("KELVIT")
  expect rings.map(it => tab.count(it)) == [3, 0, 4]
}

test "the chosen wordmark is still open after a reload" {
  tab = open_tab("/")
  tab.click("luelle")
  tab.reload()
  expect tab.attribute(css("button", text: "luelle"), "aria-pressed") == "true"
  expect tab.attribute(css(".stage .letters"), "d") == ""
}
