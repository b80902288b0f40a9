import json
import test_tabs { css, open_tab }
import ../rules/contour { Contour }
import ../rules/fixtures { contour_of }
import ../rules/shelf { Shelf, Version }
import ./helpers { box, call, open_with, paste_outline, readout, tally, to_check }

with test_tabs

const status = css(".outcome")

test "control points are previewed, unrolled, kept and undone" {
  tab = open_tab("/")
  tab.click("Paste an outline")
  expect tab.is_disabled("Unroll it")
  tab.click("Show me an example")
  expect tab.texts(status) == ["Found 5 curves in 1 closed and 0 open contours."]
  tab.click("Unroll it")
  expect tally(tab) == "3 smooth, 1 corner, 1 accident" and tab.is_visible("Your outline")
  tab.click("Undo")
  expect tally(tab) == "79 smooth, 6 corners, 4 accidents" and not tab.is_visible("Your outline")
}

test "a mistake is shown by its line, and cancelling changes nothing" {
  tab = open_with(box)
  tab.click("Paste an outline")
  tab.type("Curves", "M 0 0\nC 1 1 2 2\n\n")
  expect tab.texts(status) == ["Line 2: A number is missing here."] and tab.is_disabled("Unroll it")
  tab.click("Cancel")
  expect tally(tab) == "0 smooth, 4 corners, 0 accidents"
}

test "pasting anywhere on the page opens the dialog" {
  tab = open_tab("/")
  tab.paste(css("h1"), box)
  expect tab.value("Curves") == box
}

test "a dropped SVG is read, and what's left out of it is named" {
  tab = open_tab("/")
  tab.click("Paste an outline")
  tab.add_file("photo.png", "image/png", [0xff, 0xfe])
  tab.drop_files(css(".sides"), ["photo.png"])
  expect tab.texts(status) == ["That file isn't text, or is over 2 MB."]
  tab.add_file("logo.svg", "image/svg+xml", `<svg><path d="M0 0H9V9"/><text>Hi</text></svg>`.bytes)
  tab.drop_files(css(".sides"), ["logo.svg"])
  expect tab.has_text(status, "Found 2 curves in 0 closed and 1 open contours. Left out 1 shape")
}

test "editing the points keeps a call on the same break, even when the outline is reversed" {
  tab = open_with(box)
  call(tab, "Accident")
  tab.click("Reverse direction")
  tab.click("More")
  tab.click("Edit the points")
  expect tab.value("Curves") == "M 0 400\nL 0 0\nL 600 0\nL 600 400\nL 0 400\nZ"
  expect tab.has_text(css(".paste footer"), "its break has changed by 0.1° at most")

  // The first leaves the joint a right angle, and the second doesn't.
  (edited, is_kept) = each(("M 0 0 L 600 400 H 0 Z", true), ("M 0 0 H 600 L 0 400 Z", false))
  tab.type("Curves", edited)
  tab.click("Unroll it")
  expect tab.texts(css(".finding small")) == (if is_kept { ["Joint 3, at 0, 400"] } else { [] })
}

test "a call lapses when a paste changes its joint's break, and Undo brings it back" {
  tab = open_tab("/")
  panel = css(".inspector h2, .inspector .verdict, .inspector [aria-pressed=true]")
  paste_outline(tab, "M0 0 H100 L200 1")
  call(tab, "Smooth")
  paste_outline(tab, "M0 0 H100 L300 2")
  tab.click("Next joint")
  expect tab.texts(panel) == ["Joint 2", "Smooth", "Smooth"] and to_check(tab).is_empty()
  paste_outline(tab, "M0 0 H100 L200 15")
  expect tab.texts(panel) == ["Joint 2", "Probable accident", "Auto"]
  expect to_check(tab) == ["Kink of 8.5°", "Joint 2, at 100, 0"]
  tab.click("Undo")
  tab.click("Next joint")
  expect tab.texts(panel) == ["Joint 2", "Smooth", "Smooth"] and to_check(tab).is_empty()
  expect tab.texts(css(".inspector dd"))[0] == "0.6°"
}

test "rows that just miss each other show two stray points" {
  tab = open_tab("/")
  tab.paste(css("h1"), "0,0 100,0\n100.01,0 200,5")
  expect tab.texts(status) == ["Found 3 curves in 0 closed and 1 open contours."]
  tab.click("Unroll it")
  expect to_check(tab) == ["Stray point", "Joint 2, at 100, 0", "Stray point", "Joint 3, at 100, 0"]
}

test "a shape that just misses its start shows two stray points, and is measured across there" {
  tab = open_tab("/")
  paste_outline(tab, "M0 0 H100 V100 L0 0.01")
  expect to_check(tab) == ["Stray point", "Joint 1, at 0, 0", "Stray point", "Joint 4, at 0, 0.01"]
  expect tally(tab) == "0 smooth, 2 corners, 2 accidents"
  for key in ["k", "k", "a", "j", "j", "j", "b"] { tab.press(key) }
  expect tab.has_text(readout, "14.49 m along, through the start")
}

test "an outline that was saved with a tiny gap stays open until it's edited" {
  left_open = Contour { ..contour_of("M0 0 H100 V100 L0 0.01 Z"), is_closed: false }
  shelf = Shelf { open: :pasted, versions: [Version { source: :pasted, contours: [left_open] }] }
  tab = open_tab("/")
  tab.store(:local, "outline-unrolled.shelf", json.encode(shelf))
  tab.reload()
  tab.click("Next joint")
  call(tab, "Smooth")
  tab.reload()
  expect tally(tab) == "1 smooth, 1 corner, 0 accidents"
  for button in ["More", "Edit the points", "Unroll it"] { tab.click(button) }
  expect tally(tab) == "1 smooth, 1 corner, 2 accidents"
}

test "a wordmark that's been changed can be restored" {
  tab = open_tab("/")
  call(tab, "Smooth")
  tab.click("More")
  tab.click("Restore Sondel")
  expect tally(tab) == "79 smooth, 6 corners, 4 accidents"
}

test "she's told when part of an SVG may not be where the file puts it" {
  tab = open_tab("/")
  tab.paste(css("h1"), `<svg><path d="M0 0H9V9Z"/><svg x="50"><path d="M0 0H9V9Z"/></svg></svg>`)
  expect tab.has_text(status, "1 path may be out of place")
}

// What may be round two paths, and what has to be said of it.
table Wrapper  | opening: Str                                      | warning: Str {
  plain        | `<g transform="scale(2)">`                        | ""
  bare_svg     | `<svg width="9" height="9">`                      | ""
  no_transform | `<g style="transform: none; transform-origin: center">` | ""
  moved_svg    | `<svg y="5">`                                     | "2 paths may be out of place"
  scaled_svg   | `<svg viewBox="0 0 5 5">`                         | "2 paths may be out of place"
  own_style    | `<g style="transform: translate(5px)">`           | "2 paths may be out of place"
  sheet        | `<g class="turned">`                              | "2 paths may be out of place"
  origin       | `<g transform="scale(2)" transform-origin="5 5">` | "2 paths may be out of place"
  box          | `<g transform="scale(2)" style="transform-box: fill-box">` | "2 paths may be out of place"
  picture      | `<g><image href="symbol.png"/>`                   | "Left out 1 shape"
}

test "whatever an SVG shows is either read as it's shown or reported" {
  set_time_limit(480s)
  tab = open_tab("/")
  tab.click("Paste an outline")
  for wrapper in Wrapper.all {
    top = `<svg viewBox="0 0 9 9" style="transform: scale(2)"><style>.turned { transform: rotate(9deg) }</style>`
    inside = `<path d="M0 1H9"/><g><path d="M0 2H9"/></g>`
    tab.type("Curves", "{top}<a>{wrapper.opening}{inside}</a><path d='M0 3H9'/></svg>")
    (_, rest) = tab.texts(status)[0].cut_text("open contours.")
    said = (rest else panic("it wasn't read")).trim()
    expect said.starts_with(wrapper.warning) and said.is_empty() == wrapper.warning.is_empty()
  }
}

test "an SVG that's cut short is refused, whether it's pasted or in a file" {
  set_time_limit(120s)
  tab = open_tab("/")
  tab.click("Paste an outline")
  whole = `<path d="M0 0H600V400H0Z"/>`
  for i, text in ["<svg>{whole}<path d=\"M700 0H900V400H7", "<svg>{whole}"] {
    for is_file in [false, true] {
      tab.type("Curves", if is_file { "<svg>{whole}</svg>" } else { whole })
      expect tab.texts(status) == ["Found 4 curves in 1 closed and 0 open contours."]
      if is_file {
        tab.add_file("logo{i}.svg", "image/svg+xml", text.bytes)
        tab.drop_files(css(".sides"), ["logo{i}.svg"])
      } else {
        tab.type("Curves", text)
      }

      expect tab.has_text(status, "This SVG is cut short") and tab.is_disabled("Unroll it")
    }
  }
}

test "a byte order mark before pasted text is ignored" {
  tab = open_tab("/")
  tab.paste(css("h1"), "\u{FEFF}M0 0 H600 V400 H0 Z")
  expect tab.texts(status) == ["Found 4 curves in 1 closed and 0 open contours."]
}

test "a fault is given by its line in the file, even after an entity and in a file that's cut short" {
  (command, said) = each(
    ("H", "Line 5: In this <path>: A number is missing."),
    ("H9", "This SVG is cut short, so part of it may be missing."),
  )

  text = """
    <!DOCTYPE svg [<!ENTITY a "M0 0
    H600
    V400">]>
    <svg><path d="&a;"/>
    <path d="M0 0{command}"/>
    <path d="M7
    """
  tab = open_tab("/")
  tab.paste(css("h1"), text)
  expect tab.texts(status) == [said] and tab.is_disabled("Unroll it")
}

test "it says what it found, then what it left out, and then what may be out of place" {
  tab = open_tab("/")
  inner = `<svg x="50"><path d="M0 0H9"/></svg>`
  tab.paste(css("h1"), "<svg><path d=\"M0 0H9V9Z\"/><rect/><circle/>{inner}</svg>")
  said = [
    "Found 4 curves in 1 closed and 1 open contours.",
    "Left out 2 shapes that aren't paths. Convert shapes and text to outlines to check them too.",
    "1 path may be out of place, since this page doesn't follow an inner SVG or a CSS transform.",
    "Check the preview.",
  ]
  expect tab.texts(status) == [said.join(" ")]
}
