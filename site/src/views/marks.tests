import test_tabs { BrowserTab, css }
import ./helpers { call, caption, open_with }

with test_tabs

// Where each picture has its joints' marks.
const pictures: List<(Text, Text)> = [(".plot", ".joint"), (".glass", "g")]

// How many marks of smooth joints and corners are drawn after an accident's, and so over it.
fn marks_over_accidents(tab: BrowserTab) -> List<Int> {
  pictures.map(((picture, holder)) => {
    accidents = "{picture} > {holder}:has(.mark.accident)"
    expect tab.count(css(accidents)) > 0
    tab.count(css("{accidents} ~ {holder} .mark:not(.accident)"))
  })
}

test "an accident's diamond is over the corner beside it, in either direction" {
  tab = open_with("M0 0 H600 l0.5 0.5 V100 H0 Z")
  expect tab.texts(caption) == ["Joint 2"]
  if each(false, true) {
    call(tab, "Corner")
    tab.click("Next joint")
    call(tab, "Accident")
    expect tab.texts(css(".finding small")) == ["Joint 3, at 600.5, 0.5"]
  }

  expect marks_over_accidents(tab) == [0, 0]
  tab.click("Reverse direction")
  expect marks_over_accidents(tab) == [0, 0]
}

// The last joint is on another contour, which the magnifier shows as well.
test "whatever three joints in a huddle are called, no other mark is over an accident's" {
  set_time_limit(120s)
  tab = open_with("M0 0 H600 l0.5 0.5 l0.1 0.5 V100 H0 Z M600 1 h1 v1")
  is_reversed = each(false, true)
  if is_reversed { tab.click("Reverse direction") }
  (on, back) = if is_reversed { ("k", "j") } else { ("j", "k") }

  // The keys 1, 2 and 3 call a joint smooth, a corner and an accident.
  for choice in 0..27 {
    keys = [1, 3, 9].map(it => "{choice / it % 3 + 1}")
    if not keys.has("3") { continue }
    for key in [keys[0], on, keys[1], on, keys[2], back, back] { tab.press(key) }
    expect tab.texts(caption) == ["Joint 2"]
    expect marks_over_accidents(tab) == [0, 0]
    expect tab.count(css(".plot .mark")) == 6 and tab.count(css(".glass .mark")) == 4
  }
}
