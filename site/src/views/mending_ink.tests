// No way of mending changes the ink that's drawn or downloaded.
import test_tabs { BrowserTab, css, open_tab }
import ../drawing/camera { fitting }
import ../drawing/painter { has_ink, layers_of }
import ../rules/fixtures { contours_of, specked_box }
import ../rules/point { point }
import ../rules/reading { write_outline }
import ../rules/survey { outline_bounds }
import ../rules/wordmarks { Wordmark }
import ./helpers { call, download, go_to_joint, open_with, paste_outline, to_check }
import ./ink_samples { Sample }

with test_tabs

fn expect_kept(sample: Sample, tab: BrowserTab) {
  sample.expect_in(tab, ".stage", fitting(outline_bounds(contours_of(sample.text)), 900.0, 300.0))
  downloaded = layers_of(download(tab))
  sample.expect_of(at => has_ink(downloaded, at))
}

fn accidents(tab: BrowserTab) -> Text { tab.texts(css(".tally .accident")).join("") }

// As an export with a fill and a stroke has it.
fn sondel_twice() -> Sample {
  Sample {
    text: write_outline(Wordmark.sondel.contours() + Wordmark.sondel.contours()),
    inked: [point(480.0, 535.0), point(660.0, 490.0)],
    bare: [point(872.0, 490.0)],
  }
}

test "a mend that would erase a letter isn't made, and the panel says why" {
  set_time_limit(120s)
  tab = open_with(sondel_twice().text)
  expect tab.texts(css(".inspector h2")) == ["Joint 3"]
  tab.press("m")
  expect_kept(sondel_twice(), tab)
  expect tab.has_text(css(".inspector"), "would turn a shape into a hole")
  expect not tab.is_visible("Mend it") and tab.is_disabled("Undo")
}

test "Mend all still mends a wordmark and its copy" {
  set_time_limit(120s)
  tab = open_with(sondel_twice().text)
  tab.click("Mend all")
  tab.type("Allowance", "100")
  expect tab.has_text(css("dialog .outcome"), "None of the 8 accidents would be left.")
  tab.click("Mend them")
  expect accidents(tab) == "0 accidents"
  expect_kept(sondel_twice(), tab)
}

fn box_and_copy(other: Str) -> Sample {
  Sample { text: "{specked_box} {other}", inked: [point(300.0, 200.0)] }
}

fn box_and_hole(tip: Str) -> Sample {
  Sample {
    text: "{specked_box} M{tip} 200 L300 100 V300 Z",
    inked: [point(100.0, 200.0)],
    bare: [point(400.0, 200.0)],
  }
}

test "Mend all and a mended paste keep the ink and the holes, and leave what the dialog says" {
  set_time_limit(120s)
  (sample, said, left) = each(
    (box_and_copy("M0 0 V400 H600.1 V0 H600 Z"), "2 of the 4", 2),
    (box_and_copy(specked_box), "None of the 4", 0),
    (box_and_hole("600.1"), "All 2", 2),
    (box_and_hole("500"), "None of the 2", 0),
  )

  (tab, is_ticked) = (open_tab("/"), each(false, true))
  tab.paste(css("h1"), sample.text)
  tab.click(if is_ticked { "Mend all within 2 mm" } else { "Unroll it" })
  if not is_ticked { tab.click("Mend all") }
  forecast = tab.texts(css("dialog [role=status]")).join(" ")
  confirm = if is_ticked { "Unroll it" } else { "Mend them" }
  tab.click(if tab.is_disabled(confirm) { "Cancel" } else { confirm })
  expect_kept(sample, tab)
  expect forecast.contains("{said} accidents would be left.")
    and accidents(tab) == "{left} accidents"
}

// The triangle is a hole whose tip is on the box's right side, which merging the speck would move.
const box_with_touching_hole = "{specked_box} M600.1 200 L300 100 V300 Z"

test "Mend all and a mended paste say the same and give the same, where they leave one contour" {
  set_time_limit(120s)
  text = "{box_with_touching_hole} M0 500 H300 h0.05 V600 H0 Z"
  said = "2 of the 4 accidents would be left. The furthest that anything would move is 0.5 mm."
  left: List<Text> = ["Stray point", "Joint 2, at 600, 0", "Stray point", "Joint 3, at 600.1, 0"]
  tab = open_tab("/")
  paste_outline(tab, text)
  tab.click("Mend all")
  expect tab.texts(css("dialog .outcome")) == [said]
  tab.click("Mend them")
  expect to_check(tab) == left

  other = open_tab("/", browser: "other")
  other.paste(css("h1"), text)
  other.click("Mend all within 2 mm")
  expect other.texts(css(".mending p")) == [said]
  other.click("Unroll it")
  expect to_check(other) == left and download(other) == download(tab)
}

test "in either direction, the panel only speaks of the ink where there'd otherwise be a mend" {
  set_time_limit(120s)
  refusal = "No mend is offered, since it would turn a shape into a hole, or a hole into a shape."
  tab = open_with(box_with_touching_hole)
  if each(false, true) { tab.click("Reverse direction") }
  go_to_joint(tab, 3)
  expect tab.is_visible(refusal)
  before = download(tab)
  tab.press("m")
  expect download(tab) == before and tab.is_disabled("Undo")
  call(tab, "Smooth")
  go_to_joint(tab, 2)
  expect tab.texts(css(".inspector h2")) == ["Joint 2"]
  expect not tab.is_visible(refusal) and not tab.is_visible("Mend it")
}
