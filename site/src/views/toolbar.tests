import test_tabs { css, open_tab }
import ../rules/fixtures { contours_of }
import ./helpers { call, open_with, paste_outline }

with test_tabs

test "the downloaded SVG has the mended outline, in its own coordinates" {
  tab = open_with("M0 0 L300 3 L600 0 V90 Z M0 100 H50")
  tab.click("Mend it")
  tab.click("More")
  tab.click("Download as SVG")
  file = tab.downloads()[0]
  expect file.name == "your-outline.svg"
  expect contours_of(file.text()) == contours_of("M0 0 H300 H600 V90 Z M0 100 H50")
  expect file.text().contains(`viewBox="-12 -12 624 124"`)
}

test "the list of things to check can be copied" {
  tab = open_with("M0 0 H150 L600 20")
  tab.click("More")
  tab.click("Copy the list to check")
  expect tab.copied()
    == "Your outline, 6 m wide: 1 thing to check\n- Kink of 2.5°. Joint 2, at 150, 0\n"
  expect tab.is_visible("The list is copied.")
}

const open_outline = css(".toolbar .segmented [aria-pressed=true]")

test "Redo shows the outline that it changes" {
  tab = open_tab("/")
  tab.press("1")
  for button in ["KELVIT", "Undo", "Redo"] { tab.click(button) }
  expect tab.texts(open_outline) == ["Sondel"]
}

type Change = call | mend | restore | paste

test "wherever she looks in between, Undo and Redo show the change that they make" {
  set_time_limit(120s)
  tab = open_with("M0 0 H150 L600 20")
  tab.click("Sondel")
  tab.press("2")
  change = each(Change.all)
  if change == :paste { tab.click("Your outline") }
  seen = css(".toolbar .segmented [aria-pressed=true], .tally li")
  before = tab.texts(seen)
  match change {
    :call => tab.press("1")
    :mend => for key in ["n", "m"] { tab.press(key) }
    :restore => for button in ["More", "Restore Sondel"] { tab.click(button) }
    :paste => {
      tab.click("luelle")
      paste_outline(tab, "M0 0 H600 V400 Z")
    }
  }

  after = tab.texts(seen)
  expect after != before
  for (button, expected) in [("Undo", before), ("Redo", after), ("Undo", before)] {
    tab.click("KELVIT")
    tab.click(button)
    expect tab.texts(seen) == expected
  }
}
