import test_tabs { css, open_tab }
import ../rules/fixtures { contours_of }
import ./helpers { open_with }

with test_tabs

test "the downloaded SVG has the mended outline, in its own coordinates" {
  tab = open_with("M0 0 L300 3 L600 0 V90 Z M0 100 H50")
  tab.click("Mend it")
  tab.click("More")
  tab.click("Download as SVG")
  file = tab.downloads()[0]
  expect file.name == "your-outline.svg"
  expect contours_of(file.text()) == contours_of("M0 0 H300 H600 V90 Z M0 100 H50")
  expect file.text().contains(`viewBox="-12 -12 624 124"`)
}

test "the list of things to check can be copied" {
  tab = open_with("M0 0 H150 L600 20")
  tab.click("More")
  tab.click("Copy the list to check")
  expect tab.copied()
    == "Your outline, 6 m wide: 1 thing to check\n- Kink of 2.5°. Joint 2, at 150, 0\n"
  expect tab.is_visible("The list is copied.")
}

const open_outline = css(".toolbar .segmented [aria-pressed=true]")

test "Redo shows the outline that it changes" {
  tab = open_tab("/")
  tab.press("1")
  for button in ["KELVIT", "Undo", "Redo"] { tab.click(button) }
  expect tab.texts(open_outline) == ["Sondel"]
}
