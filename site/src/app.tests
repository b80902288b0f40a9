import test_tabs { css, open_tab, wait }
import ./views/helpers { call, open_with, to_check }

with test_tabs

test "the example in README.md runs as it's shown there" {
  set_time_limit(120s)
  tab = open_tab("/")
  tab.click("Paste an outline")
  tab.type("Curves", "M0 0 H600 V0.1 V400 L300 410 L0 400 Z")
  tab.click("Unroll it")
  speck: List<Text> = ["Stray point", "Joint 2, at 600, 0", "Stray point", "Joint 3, at 600, 0.1"]
  kink: List<Text> = ["Kink of 3.8°", "Joint 5, at 300, 410"]
  expect to_check(tab) == speck + kink
  tab.click("Mend all")
  expect tab.texts(css("dialog .outcome"))
    == ["1 of the 3 accidents would be left. The furthest that anything would move is 1 mm."]
  tab.click("Mend them")
  expect to_check(tab) == kink
  tab.click(css(".finding"))
  expect tab.is_visible("Moves 100 mm.")
  if each(true, false) { tab.click("Mend it") } else { call(tab, "Corner") }
  expect tab.is_visible("Nothing to check.")
}

test "each wordmark is drawn with its own faults ringed" {
  tab = open_tab("/")
  rings = [css(".ring.accident"), css(".ring.flat"), css(".ring.mismatch")]
  expect rings.map(it => tab.count(it)) == [4, 1, 2]
  tab.click("KELVIT")
  expect rings.map(it => tab.count(it)) == [3, 0, 4]
}

test "the chosen wordmark is still open after a reload" {
  tab = open_tab("/")
  tab.click("luelle")
  tab.reload()
  expect tab.attribute(css("button", text: "luelle"), "aria-pressed") == "true"
  expect tab.count(css(".stage .letters")) == 1 and tab.count(css(".stage .letters path")) == 0
}

test "it fits a phone, where choosing a finding brings the magnifier into view" {
  tab = open_with("M0 0 H150 L600 20")
  tab.resize(360, 700)
  expect not tab.overflows_horizontally(css("html"))
  tab.click(css(".finding"))
  wait(1s)
  expect -1.0 <= tab.bounding_box(css(".magnifier")).y < 700.0
}

test "the oddest outlines can be drawn and worked on" {
  set_time_limit(120s)
  tab = open_with(
    each(
      "M5 5 V9",
      "M0 0 h0.000001",
      "M0 0 C90 0 0 90 0 0",
      "M0 0 H9 Z",
      "M0 0 C9 9 0 9 9 0",
      "M0 0 C9 0 9 0 0 0",
      "M-9e6 -9e6 L9e6 9e6 M0 0 a0.001 0.001 0 1 1 0.001 0",
    )
  )
  for key in ["j", "a", "k", "b", "3", "m", "n", "r", "p", "j"] { tab.press(key) }
  expect tab.count(css(".trace .line")) == 1 and tab.count(css(".flag")) == 2
  expect not tab.screen().contains("NaN") and not tab.screen().contains("inf")
  expect tab.count(css(`[d*="NaN"], [d*="inf"], [transform*="NaN"]`)) == 0
}

test "saved work that can't be read gives the first wordmark" {
  tab = open_tab("/")
  tab.store(:local, "outline-unrolled.shelf", each("nonsense", `{"open":"pasted"}`))
  tab.reload()
  expect tab.count(css(".ring.accident")) == 4
}

test "random use breaks nothing" {
  set_time_limit(120s)
  open_tab("/").run_random_steps(80)
}
