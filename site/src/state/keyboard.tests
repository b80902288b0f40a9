import test_tabs { BrowserTab, css, open_tab }
import ../rules/fixtures { two_kinks }
import ../views/helpers { box, caption, open_with, overlapping_findings, readout, to_check, trace }

with test_tabs

test "the findings can be worked through from the keyboard, without skipping any" {
  tab = open_tab("/")
  tab.press("n")
  expect tab.texts(caption) == ["Joint 11"]
  tab.press("2")
  tab.press("n")
  expect tab.texts(caption) == ["Joint 38"]
  tab.press("m")
  tab.press("p")
  expect tab.texts(caption) == ["Joint 3"]
  expect tab.texts(css(".tally li")) == ["80 smooth", "7 corners", "2 accidents"]
  tab.press("p")
  expect tab.texts(css(".inspector h2")) == ["Mismatched corner"]
}

test "the cursors can be put on joints from the keyboard" {
  tab = open_with(box)
  for key in ["k", "a", "j", "j", "b"] { tab.press(key) }
  expect tab.texts(readout) == ["10 m along, through the start · 7.21 m apart · turns 90.0° left"]
}

const panel = css(".inspector h2, .inspector .verdict, .inspector [aria-pressed=true]")

// The two kinks are 33.2% and 66.4% of the way along the graph.
test "a key makes a call on the joint that she's pointing at, and does nothing between joints" {
  tab = open_with(two_kinks)
  expect tab.texts(panel) == ["Joint 2", "Probable accident", "Auto"]
  tab.point_at(trace, 66.4, 60.0)
  expect tab.texts(caption) == ["Joint 3"]
  tab.press("1")
  expect tab.texts(panel) == ["Joint 3", "Smooth", "Smooth"]
  expect to_check(tab) == ["Kink of 2.9°", "Joint 2, at 200, 0"]
  tab.point_at(trace, 16.6, 60.0)
  tab.press("2")
  expect tab.texts(panel) == ["Joint 3", "Smooth", "Smooth"]
  expect to_check(tab) == ["Kink of 2.9°", "Joint 2, at 200, 0"]
}

// Places to point at, in `two_kinks` on the graph, and in a second stroke on the drawing.
table Aim     | picture: Str | x: F64 | y: F64 | shows: Str {
  joint       | ".trace"     | 66.4   | 60.0   | "Joint 3"
  line        | ".trace"     | 16.6   | 60.0   | "Straight"
  other_joint | ".stage"     | 0.0    | 122.7  | "Joint 6"
  other_line  | ".stage"     | -200.0 | 122.7  | "Straight"
}

// All that the page shows and has saved, once the pointer has gone.
fn outcome(tab: BrowserTab) -> (Text, Text?) {
  tab.hover(css("h1"))
  (tab.screen(), tab.stored(:local, "outline-unrolled.shelf"))
}

// Every joint has been called an accident, so that each key has something to change.
fn point_and_press(aim: Aim, clicks: Bool, keys: [Str]) -> (Text, Text?) {
  tab = open_with("{two_kinks} M0 200 H300 L600 220")
  for key in ["n", "3", "n", "3", "n", "3"] { tab.press(key) }
  tab.point_at(css(aim.picture), aim.x, aim.y)
  expect tab.texts(caption) == [aim.shows]
  if clicks {
    tab.pointer_down()
    tab.pointer_up()
  }

  for key in keys { tab.press(key) }
  seen = outcome(tab)
  tab.close()
  seen
}

test "wherever she points, a key does what it would after a click there, or nothing if it needs a joint" {
  set_time_limit(120s)
  (aim, key) = (each(Aim.all), each("0", "1", "2", "3", "m", "a", "b"))
  is_idle = aim.shows == "Straight" and key != "a" and key != "b"
  expect point_and_press(aim, false, [key])
    == (if is_idle { point_and_press(aim, false, []) } else { point_and_press(aim, true, [key]) })
}

test "the panel's buttons act on the panel's joint, wherever she's pointing" {
  tab = open_with(two_kinks)
  tab.focus(css(".inspector button", text: each("Smooth", "Mend it")))
  tab.point_at(trace, 66.4, 60.0)
  expect tab.texts(caption) == ["Joint 3"]
  tab.press("enter")
  expect tab.texts(css(".finding small")) == ["Joint 3, at 400, 10"]
}

test "a cursor's key stops the loupe as it rolls, so that it stays on the cursor" {
  tab = open_with(box)
  tab.press("u")
  expect tab.is_visible("Stop")
  tab.press("a")
  expect tab.is_visible("Unroll") and tab.count(css(".flag")) == 2
}

test "putting a cursor on a flat spot's middle joint doesn't lose her place in To check" {
  tab = open_with("M0 280 a280 280 0 0 1 280 -280 h20 h20 a280 280 0 0 1 280 280")
  for key in ["n", "a", "m"] { tab.press(key) }
  expect tab.texts(css(".finding[aria-current=true] b")) == ["Flat spot"]
}

test "N gets past a flat spot that has a kink in its middle" {
  tab = open_with("""
    M0 99 a100 100 0 0 1 100 -100 l15 -0.3 l15 0.3 a100 100 0 0 1 100 100
    M0 300 a100 100 0 0 1 100 -100 h30 a100 100 0 0 1 100 100
    """)
  var contours_seen = List<Bool>()
  for _ in 0..tab.count(css(".finding")) {
    tab.press("n")
    contours_seen.push(tab.attribute("Contour 2", "aria-pressed") == "true")
  }

  expect contours_seen.has(true)
}

test "from any row of To check, N and P go to the next and the one before" {
  set_time_limit(120s)
  tab = open_with(overlapping_findings())
  tab.resize(1440, 1400)
  (rows, current) = (tab.texts(css(".finding small")), css(".finding[aria-current=true] small"))
  (key, step) = each(("n", 1), ("p", -1))
  for index, row in rows {
    tab.click(css(".finding small", text: row))
    for count in 1..=2 {
      tab.press(key)
      expect tab.texts(current) == [rows[(index + count * step).floor_mod(rows.size)]]
    }
  }
}

test "once a kink in a flat spot is dealt with, N goes on from the accidents" {
  tab = open_with(overlapping_findings())
  first_flat_spot = tab.texts(css(".finding.flat small"))[0]
  for key in ["1", "n"] { tab.press(key) }
  expect tab.texts(css(".finding[aria-current=true] small")) == [first_flat_spot]
}
