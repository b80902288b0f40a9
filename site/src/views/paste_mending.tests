import test_tabs { BrowserTab, css, open_tab, wait }
import ../rules/fixtures { doubled_corner, slight_and_plain_kinks, speck_before_kink }
import ./helpers {
  call, download, go_to_joint, joint_numbers, open_list, paste_outline, set_wall, tally, to_check,
}

with test_tabs

const checkbox = css(".mending input")
const forecast = css(".mending p")

fn ticked() -> BrowserTab {
  tab = open_tab("/")
  for button in ["Paste an outline", "Mend all within 2 mm", "Cancel"] { tab.click(button) }
  tab
}

// Pastes an outline, and returns what the dialog said that the mending would do.
fn paste_mended(tab: BrowserTab, text: Str) -> Text {
  tab.paste(css("h1"), text)
  said = tab.texts(forecast).join("")
  tab.click("Unroll it")
  said
}

fn would_leave(accidents: Str, move: Str) -> Text {
  "{accidents} accidents would be left. The furthest that anything would move is {move}."
}

fn set_allowance(tab: BrowserTab, allowance: Str) {
  tab.click("Mend all")
  tab.type("Allowance", allowance)
  tab.click("Cancel")
}

const two_strays: List<Text> = [
  "Stray point",
  "Joint 2, at 600, 0",
  "Stray point",
  "Joint 3, at 600, 0.1",
]

test "a speck is kept while the box is unticked, and merged once it's ticked" {
  tab = open_tab("/")
  expect paste_mended(tab, doubled_corner) == "" and to_check(tab) == two_strays
  tab.paste(css("h1"), doubled_corner)
  expect not tab.is_checked(checkbox)
  tab.click("Mend all within 2 mm")
  expect tab.texts(css(".outcome")) == ["Found 5 curves in 1 closed and 0 open contours."]
  expect tab.texts(forecast) == [would_leave("None of the 2", "1 mm")]
  tab.click("Unroll it")
  expect tally(tab) == "0 smooth, 4 corners, 0 accidents" and to_check(tab).is_empty()
  for number in [2, 4, 5, 1] {
    tab.click("Next joint")
    expect tab.texts(css(".inspector h2")) == ["Joint {number}"]
  }
}

test "the box and the mending follow the allowance" {
  tab = ticked()
  expect paste_mended(tab, slight_and_plain_kinks) == would_leave("1 of the 2", "1.5 mm")
  expect to_check(tab) == ["Kink of 3.4°", "Joint 4, at 400, 100"]
  set_allowance(tab, "40")
  tab.paste(css("h1"), slight_and_plain_kinks)
  expect tab.is_checked("Mend all within 40 mm")
  expect tab.texts(forecast) == [would_leave("None of the 2", "30 mm")]
  tab.click("Unroll it")
  expect tab.count(css(".finding.accident")) == 0
  set_allowance(tab, "0.25")
  tab.click("Paste an outline")
  expect tab.is_checked("Mend all within 0.25 mm")
}

test "an allowance is kept if its dialog is canceled by Escape too, unless it's refused" {
  (tab, (typed, kept)) = (ticked(), each(("40", "40"), ("400", "2")))
  tab.click("Mend all")
  tab.type("Allowance", typed)
  tab.press("escape")
  tab.click("Paste an outline")
  expect tab.is_checked("Mend all within {kept} mm")
}

test "the mending follows the tolerances" {
  tab = ticked()
  open_list(tab, "Tolerances")
  tab.type("Smallest kink", "2000")
  expect paste_mended(tab, slight_and_plain_kinks)
    == "Nothing would change. The 1 accident would be left."
}

test "sizes go by the new outline on the wall, and it's unrolled even if nothing would change" {
  (tab, narrow) = (ticked(), "M0 0 H60 V0.1 V40 H0 Z")
  expect paste_mended(tab, narrow) == "Nothing would change. All 2 accidents would be left."
  expect to_check(tab) == ["Stray point", "Joint 2, at 60, 0", "Stray point", "Joint 3, at 60, 0.1"]
  tab.click("Sondel")
  set_wall(tab, "1")
  expect paste_mended(tab, narrow) == would_leave("None of the 2", "1.7 mm")
  expect tally(tab) == "0 smooth, 4 corners, 0 accidents"
}

test "the same text gives the same download, whether it's pasted again, typed or in a file" {
  set_time_limit(120s)
  tab = ticked()
  expect paste_mended(tab, speck_before_kink) == would_leave("1 of the 2", "1.5 mm")
  expect to_check(tab) == ["Kink of 0.9°", "Joint 2, at 100, 0"]
  first = download(tab)
  tab.click("Reverse direction")
  paste_outline(tab, speck_before_kink)
  expect download(tab) == first
  for is_typed in [true, false] {
    paste_outline(tab, doubled_corner)
    tab.click("Paste an outline")
    if is_typed {
      tab.type("Curves", speck_before_kink)
    } else {
      tab.add_file("logo.txt", "text/plain", speck_before_kink.bytes)
      tab.drop_files(css(".sides"), ["logo.txt"])
    }

    tab.click("Unroll it")
    expect download(tab) == first
  }
}

test "one Undo takes back the paste and its mends, and what Redo gives outlasts a reload" {
  tab = open_tab("/")
  paste_outline(tab, doubled_corner)
  tab.paste(css("h1"), slight_and_plain_kinks)
  for button in ["Mend all within 2 mm", "Unroll it", "Undo"] { tab.click(button) }
  expect to_check(tab) == two_strays
  tab.click("Redo")
  expect to_check(tab) == ["Kink of 3.4°", "Joint 4, at 400, 100"]
  tab.reload()
  expect to_check(tab) == ["Kink of 3.4°", "Joint 4, at 400, 100"]
}

test "the box is remembered, and nothing is said of mending text that's blank or refused" {
  tab = ticked()
  tab.reload()
  tab.click("Paste an outline")
  expect tab.is_checked(checkbox) and tab.texts(forecast).join("") == ""
  tab.type("Curves", doubled_corner)
  expect tab.texts(forecast) == [would_leave("None of the 2", "1 mm")]
  tab.type("Curves", "M0 0 L")
  expect tab.texts(css(".outcome")) == ["Line 1: A number is missing here."]
  expect tab.texts(forecast).join("") == "" and tab.is_disabled("Unroll it")
  tab.type("Curves", "M0 0 H600 V400 H0 Z")
  expect tab.texts(forecast) == ["There are no accidents, so nothing would change."]
  tab.click("Unroll it")
  expect tally(tab) == "0 smooth, 4 corners, 0 accidents"
}

// A row of 70 boxes, each with a doubled corner. On the wall, a unit is about 1 mm.
fn many_boxes() -> Text {
  List.filled_by(70, i => "M{i * 86} 500 h66 v0.1 v60 h-66 Z").join(" ")
}

test "on a large outline it waits for a pause in her typing, and never gives old figures" {
  tab = ticked()
  tab.paste(css("h1"), doubled_corner)
  tab.paste("Curves", many_boxes())
  expect tab.texts(forecast) == ["Working out the mends…"]
  wait(1s)
  expect tab.texts(forecast) == [would_leave("None of the 142", "0.1 mm")]
}

test "Unroll it doesn't wait for that pause, and still mends what she's just typed" {
  tab = ticked()
  tab.paste(css("h1"), doubled_corner)
  tab.paste("Curves", many_boxes())
  expect tab.texts(forecast) == ["Working out the mends…"]
  tab.click("Unroll it")
  expect tally(tab) == "0 smooth, 284 corners, 0 accidents"
}

test "a dialog that she opens afresh isn't still waiting for the last one's pause" {
  tab = ticked()
  tab.paste(css("h1"), doubled_corner)
  tab.paste("Curves", many_boxes())
  tab.click("Cancel")
  tab.paste(css("h1"), many_boxes())
  expect tab.texts(forecast) == [would_leave("None of the 140", "0.1 mm")]
}

test "unticking it is remembered too, and the next paste isn't mended" {
  tab = ticked()
  for button in ["Paste an outline", "Mend all within 2 mm"] { tab.click(button) }
  tab.reload()
  expect paste_mended(tab, doubled_corner) == "" and to_check(tab) == two_strays
}

test "Edit the points has no box, and mends neither a wordmark nor a pasted outline" {
  tab = open_tab("/")
  paste_outline(tab, doubled_corner)
  for button in ["Paste an outline", "Mend all within 2 mm", "Cancel"] { tab.click(button) }
  set_allowance(tab, "100")
  (outline, accidents) = each(("Sondel", 4), ("Your outline", 2))
  for button in [outline, "More", "Edit the points"] { tab.click(button) }
  expect tab.count(css("dialog input[type=checkbox]")) == 0 and tab.count(forecast) == 0
  tab.click("Unroll it")
  expect tab.count(css(".finding.accident")) == accidents
}

test "a joint that has her call isn't mended, whichever outline is open, and the dialog knows" {
  tab = open_tab("/")
  paste_outline(tab, slight_and_plain_kinks)
  call(tab, "Accident")
  set_allowance(tab, "40")
  for button in ["Sondel", "Paste an outline", "Mend all within 40 mm", "Cancel"] {
    tab.click(button)
  }

  expect paste_mended(tab, slight_and_plain_kinks) == would_leave("1 of the 2", "30 mm")
  expect to_check(tab) == ["Kink of 0.9°", "Joint 2, at 100, 0"]
}

test "her call on a mended joint outlasts the next paste, and the dialog knows" {
  tab = ticked()
  paste_outline(tab, speck_before_kink)
  call(tab, "Corner")
  expect paste_mended(tab, speck_before_kink) == would_leave("None of the 2", "1.5 mm")
  expect tally(tab) == "0 smooth, 1 corner, 0 accidents"
}

test "the dialog follows a call that's made in another tab while it's open" {
  tab = open_tab("/")
  paste_outline(tab, slight_and_plain_kinks)
  other = open_tab("/")
  tab.paste(css("h1"), slight_and_plain_kinks)
  tab.click("Mend all within 2 mm")
  call(other, "Smooth")
  expect tab.texts(forecast) == ["Nothing would change. The 1 accident would be left."]
  tab.click("Unroll it")
  expect tally(tab) == "2 smooth, 0 corners, 1 accident"
}

test "settings from before there was a box still open, with it unticked" {
  tab = open_tab("/")
  tab.store(:local, "outline-unrolled.settings", `{"meters_wide":3.0,"allowance":5.0}`)
  tab.reload()
  tab.click("Paste an outline")
  expect not tab.is_checked("Mend all within 5 mm")
}

test "on a phone, the box doesn't push Unroll it out of sight" {
  tab = ticked()
  tab.resize(390, 800)
  paste_outline(tab, doubled_corner)
  tab.paste(css("h1"), slight_and_plain_kinks)
  (dialog, button) = (tab.bounding_box(css("dialog")), tab.bounding_box("Unroll it"))
  expect button.y + button.height <= dialog.y + dialog.height <= 800.0
}

// Goes to a joint, and returns where it is and what her call on it is.
fn position_and_call(tab: BrowserTab, number: Int) -> Text {
  go_to_joint(tab, number)
  tab.texts(css(".inspector dl > :last-child dd, .inspector [aria-pressed=true]")).join(": ")
}

test "pasting the same text again keeps every call and moves nothing, even after a reload" {
  set_time_limit(120s)
  (tab, text) = (ticked(), "M0 0 H10 H10.05 L110 1.4 L600 12.1")
  paste_outline(tab, text)
  expect to_check(tab) == ["Kink of 0.8°", "Joint 2, at 10, 0"]
  go_to_joint(tab, 2)
  call(tab, "Corner")
  go_to_joint(tab, 4)
  call(tab, "Smooth")
  first = download(tab)
  (reloads, added) = each((false, ""), (true, ""), (false, " M0 100 H50"))
  if reloads { tab.reload() }
  paste_outline(tab, text + added)
  expect [2, 4].map(it => position_and_call(tab, it)) == ["10, 0: Corner", "110, 1.4: Smooth"]
  if added == "" { expect download(tab) == first }
}

test "a call on a merged joint doesn't bring its speck back" {
  set_time_limit(120s)
  tab = ticked()
  paste_outline(tab, doubled_corner)
  go_to_joint(tab, 2)
  call(tab, "Corner")
  for _ in 0..2 {
    expect paste_mended(tab, doubled_corner) == would_leave("None of the 2", "1 mm")
    expect position_and_call(tab, 2) == "600, 0: Corner"
    expect joint_numbers(tab) == ["1", "2", "4", "5"]
    expect tab.is_visible("Nothing to check.")
  }
}

test "a call on the speck's own end, after a paste that wasn't mended, still holds it" {
  tab = open_tab("/")
  paste_outline(tab, doubled_corner)
  call(tab, "Corner")
  tab.paste(css("h1"), doubled_corner)
  for button in ["Mend all within 2 mm", "Unroll it"] { tab.click(button) }
  expect to_check(tab) == ["Stray point", "Joint 3, at 600, 0.1"]
}

// The doubled corner has been mended as it came in, and she has called the merged joint a corner.
fn with_merged_corner() -> BrowserTab {
  tab = ticked()
  paste_outline(tab, doubled_corner)
  go_to_joint(tab, 2)
  call(tab, "Corner")
  tab
}

fn expect_speck_merged(tab: BrowserTab) {
  expect joint_numbers(tab) == ["1", "2", "4", "5"] and tab.is_visible("Nothing to check.")
  expect position_and_call(tab, 2) == "600, 0: Corner"
}

fn expect_speck_held(tab: BrowserTab) {
  expect joint_numbers(tab) == ["1", "2", "3", "4", "5"]
  expect to_check(tab) == ["Stray point", "Joint 3, at 600, 0.1"]
  expect position_and_call(tab, 2) == "600, 0: Corner"
}

test "a contour is only brought back after another paste if she has undone that" {
  set_time_limit(120s)
  (tab, undoes) = (with_merged_corner(), each(true, false))
  paste_outline(tab, "M0 0 H600 V300 H0 Z")
  if undoes { tab.click("Undo") }
  paste_outline(tab, doubled_corner)
  if undoes { expect_speck_merged(tab) } else { expect_speck_held(tab) }
}

test "it's brought back after she has reversed it and changed her call" {
  set_time_limit(120s)
  tab = with_merged_corner()
  tab.click("Reverse direction")
  call(tab, "Accident")
  expect paste_mended(tab, doubled_corner) == would_leave("1 of the 2", "1 mm")
  expect joint_numbers(tab) == ["1", "2", "4", "5"]
  expect to_check(tab) == ["Flagged by you", "Joint 2, at 600, 0"]
}

test "it isn't brought back on a wall of another width, but is once that's put back" {
  set_time_limit(120s)
  (tab, puts_it_back) = (with_merged_corner(), each(true, false))
  set_wall(tab, "3")
  if puts_it_back { set_wall(tab, "6") }
  said = paste_mended(tab, doubled_corner)
  if puts_it_back {
    expect_speck_merged(tab)
  } else {
    expect said == "Nothing would change. The 1 accident would be left."
    expect_speck_held(tab)
  }
}

// This is what browsers already hold for `with_merged_corner`, so don't bring it up to date.
const saved_shelf = `
  {"open":"pasted","versions":[{"source":"pasted",
  "contours":[{"nodes":[
    {"number":1,"at":{"x":0,"y":0},"handle_in":{"x":0,"y":0},"handle_out":{"x":0,"y":0}},
    {"number":2,"at":{"x":600,"y":0},"override":"corner",
      "handle_in":{"x":600,"y":0},"handle_out":{"x":600,"y":0}},
    {"number":4,"at":{"x":600,"y":400},
      "handle_in":{"x":600,"y":400},"handle_out":{"x":600,"y":400}},
    {"number":5,"at":{"x":0,"y":400},"handle_in":{"x":0,"y":400},"handle_out":{"x":0,"y":400}}
  ],"is_closed":true}],
  "origin":{"contours":[{"nodes":[
    {"number":1,"at":{"x":0,"y":0},"handle_in":{"x":0,"y":0},"handle_out":{"x":0,"y":0}},
    {"number":2,"at":{"x":600,"y":0},"handle_in":{"x":600,"y":0},"handle_out":{"x":600,"y":0}},
    {"number":3,"at":{"x":600,"y":0.1},
      "handle_in":{"x":600,"y":0.1},"handle_out":{"x":600,"y":0.1}},
    {"number":4,"at":{"x":600,"y":400},
      "handle_in":{"x":600,"y":400},"handle_out":{"x":600,"y":400}},
    {"number":5,"at":{"x":0,"y":400},"handle_in":{"x":0,"y":400},"handle_out":{"x":0,"y":400}}
  ],"is_closed":true}],
  "terms":{"allowance":2,"wall":{"millimeters_per_unit":10},
    "tolerances":{"kink_from":500,"corner_from":12000,"jump_tenths":30,"radius_percent":15}}}}]}
  `

const saved_settings = `
  {"meters_wide":6,"allowance":2,"mends_pastes":true,
  "tolerances":{"kink_from":500,"corner_from":12000,"jump_tenths":30,"radius_percent":15}}
  `

test "a mended paste that was saved on an earlier visit opens with its call, and is brought back" {
  set_time_limit(120s)
  tab = open_tab("/")
  tab.store(:local, "outline-unrolled.shelf", saved_shelf)
  tab.store(:local, "outline-unrolled.settings", saved_settings)
  tab.reload()
  expect_speck_merged(tab)
  expect paste_mended(tab, doubled_corner) == would_leave("None of the 2", "1 mm")
  expect_speck_merged(tab)
}
