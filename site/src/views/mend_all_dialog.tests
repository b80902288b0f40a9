import test_tabs { BrowserTab, css, open_tab }
import ../rules/fixtures { doubled_corner, slight_and_plain_kinks, speck_before_kink }
import ./helpers { box, caption, download, open_with, set_wall, to_check }

with test_tabs

const outcome = css("dialog .outcome")

// Opens the dialog, and returns what it says of an allowance.
fn ask(tab: BrowserTab, allowance: Str) -> Text {
  if tab.count(outcome) == 0 { tab.click("Mend all") }
  tab.type("Allowance", allowance)
  tab.texts(outcome).join("")
}

fn mend_all(tab: BrowserTab, allowance: Str) {
  _ = ask(tab, allowance)
  tab.click("Mend them")
}

fn would_change_nothing(tab: BrowserTab, allowance: Str) -> Bool {
  ask(tab, allowance).starts_with("Nothing would change.") and tab.is_disabled("Mend them")
}

fn flagged(tab: BrowserTab) -> List<Text> {
  tab.texts(css(".finding.accident small")).map(it => it.cut(',').0)
}

test "a speck at a contour's start is cleaned up at the usual allowance, and that's saved" {
  tab = open_with("""
    M22 0 H180 a20 20 0 0 1 20 20 V180 a20 20 0 0 1 -20 20 H20 a20 20 0 0 1 -20 -20 V22
    a22 22 0 0 1 22 -22.01 Z
    """)
  expect flagged(tab) == ["Joint 1", "Joint 9"]
  tab.click("Mend all")
  expect tab.value("Allowance") == "2"
  expect tab.texts(outcome)
    == ["None of the 2 accidents would be left. The furthest that anything would move is 0.3 mm."]
  tab.click("Mend them")
  expect tab.count(outcome) == 0
  tab.reload()
  expect tab.texts(css(".tally li")) == ["8 smooth", "0 corners", "0 accidents"]
  expect tab.texts(css(".finding b")) == ["Corner radius 10% too wide"]
}

test "the dialog follows the allowance, and one Undo brings every accident back" {
  tab = open_with(slight_and_plain_kinks)
  expect ask(tab, "1") == "Nothing would change. All 2 accidents would be left."
  expect tab.is_disabled("Mend them")
  expect ask(tab, "2")
    == "1 of the 2 accidents would be left. The furthest that anything would move is 1.5 mm."
  mend_all(tab, "40")
  expect flagged(tab) == []
  tab.click("Undo")
  expect flagged(tab) == ["Joint 2", "Joint 4"] and tab.is_disabled("Undo")
}

test "the allowance is on the wall" {
  tab = open_with(slight_and_plain_kinks)
  set_wall(tab, "3")
  mend_all(tab, "1")
  expect flagged(tab) == ["Joint 4"]
}

test "a joint that she's called an accident is left, and is counted" {
  tab = open_with(slight_and_plain_kinks)
  tab.press("3")
  expect ask(tab, "40").starts_with("1 of the 2 accidents would be left.")
  tab.click("Mend them")
  expect flagged(tab) == ["Joint 2"]
}

test "it can't be confirmed if nothing would change" {
  tab = open_with(doubled_corner)
  for key in ["j", "2"] { tab.press(key) }
  expect would_change_nothing(tab, "2")
  expect tab.texts(outcome) == ["Nothing would change. The 1 accident would be left."]

  clean = open_with(box)
  expect ask(clean, "100") == "There are no accidents, so nothing would change."
  expect clean.is_disabled("Mend them")
}

test "an allowance is kept, and one that's out of range is refused" {
  set_time_limit(120s)
  tab = open_with(slight_and_plain_kinks)
  _ = ask(tab, "40")
  tab.press("enter")
  expect ask(tab, each("0", "101", "far", "")) == "Give an allowance from 0.1 to 100 mm."
  expect tab.is_disabled("Mend them")
  tab.press("tab")
  expect tab.value("Allowance") == "40"
  tab.reload()
  tab.click("Mend all")
  expect tab.value("Allowance") == "40" and flagged(tab) == ["Joint 2", "Joint 4"]
}

test "a press on the button doesn't swap a refused allowance for a larger one" {
  tab = open_with(slight_and_plain_kinks)
  tab.click("Mend all")
  tab.hover("Mend them")
  tab.type("Allowance", "0.05")
  tab.pointer_down()
  tab.pointer_up()
  expect flagged(tab) == ["Joint 2", "Joint 4"] and tab.value("Allowance") == "2"
  tab.click("Mend them")
  expect flagged(tab) == ["Joint 4"]
}

test "settings from before there was an allowance still open" {
  tab = open_tab("/")
  tab.store(:local, "outline-unrolled.settings", `{"meters_wide":3.0}`)
  tab.reload()
  tab.click("Mend all")
  expect tab.value("Allowance") == "2" and tab.value(css(".wall input")) == "3"
}

test "keys and pastes don't reach the outline under the dialog, and Cancel changes nothing" {
  tab = open_with(slight_and_plain_kinks)
  tab.click("Mend all")
  tab.press_in("Cancel", "m")
  tab.paste("Cancel", box)
  expect tab.count(css("dialog")) == 1
  tab.click("Cancel")
  expect flagged(tab) == ["Joint 2", "Joint 4"] and tab.is_disabled("Undo")
}

test "a merge can uncover a kink, and the loupe follows the point that was merged" {
  tab = open_with(speck_before_kink)
  if each(false, true) { tab.click("Reverse direction") }
  tab.press("n")
  expect tab.texts(caption) == ["Joint 3"]
  mend_all(tab, "2")
  expect to_check(tab) == ["Kink of 0.9°", "Joint 2, at 100, 0"]
  expect tab.texts(caption) == ["Joint 2"]
}

test "on Sondel, a larger allowance mends more, on every contour" {
  tab = open_tab("/")
  expect would_change_nothing(tab, "2")
  mend_all(tab, "10")
  expect flagged(tab) == ["Joint 3", "Joint 38", "Joint 61"]
  tab.click("Undo")
  expect ask(tab, "100").starts_with(
    "None of the 4 accidents would be left. The furthest that anything would move is 41"
  )
}

test "it gives the same download whichever direction is showing" {
  set_time_limit(120s)
  tab = open_tab("/")
  tab.click(each("Sondel", "KELVIT", "luelle"))
  before = download(tab)
  mend_all(tab, "100")
  forward = download(tab)
  for button in ["Undo", "Reverse direction"] { tab.click(button) }
  mend_all(tab, "100")
  tab.click("Reverse direction")
  expect download(tab) == forward and forward != before
}

test "on KELVIT it removes the doubled point, and leaves the stem that would spoil two joints" {
  tab = open_tab("/")
  tab.click("KELVIT")
  tab.press("n")
  mend_all(tab, "100")
  expect flagged(tab) == ["Joint 61"]
  expect tab.texts(caption) == ["Joint 93"]
  tab.press("j")
  expect tab.texts(caption) == ["Joint 95"]
}

// On a small screen, Mend them can appear right under the pointer that's opening the dialog. Here
// the first click puts the kept allowance back instead.
test "the second half of a double click doesn't confirm figures that she hasn't seen" {
  tab = open_with(slight_and_plain_kinks)
  _ = ask(tab, "0.05")
  footer = css("dialog footer")
  (row, button) = (tab.bounding_box(footer), tab.bounding_box("Mend them"))
  tab.point_at(footer, button.x - row.x + 9.0, button.y - row.y + 9.0)
  tab.double_click(footer)
  expect tab.count(outcome) == 1
  expect flagged(tab) == ["Joint 2", "Joint 4"]
}
