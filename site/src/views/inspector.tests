import test_tabs { BrowserTab, css, open_tab }
import ../rules/fixtures { doubled_corner, slight_and_plain_kinks }
import ./helpers {
  box, bullet, call, click_graph, drag_graph, go_to_joint, joint_numbers, open_with,
  overlapping_findings, paste_outline, readout, set_wall, to_check, trace,
}

with test_tabs

fn heading(tab: BrowserTab) -> Text {
  tab.texts(css(".inspector h2, .inspector .verdict")).join(": ")
}

fn facts(tab: BrowserTab) -> List<Text> { tab.texts(css(".inspector dd")) }

const prose = css(".inspector .explanation")
const effects = css("#mend-effects")

test "a kink is explained at the size of the wall" {
  tab = open_with("M0 0 H150 L600 20")
  expect heading(tab) == "Joint 2: Probable accident"
  expect tab.has_text(prose, "A kink of 2.5°") and tab.has_text(prose, "44.4 mm apart")
}

test "a tiny handle is listed, counted, ringed, explained and open to a call" {
  tab = open_with("M0 0 H100 C100.01 0 200 10 300 90")
  expect to_check(tab) == ["Tiny handle", "Joint 2, at 100, 0"]
  expect tab.texts(css(".tally li")) == ["0 smooth", "0 corners", "1 accident"]
  expect tab.count(css(".ring.accident")) == 1 and tab.texts(css(".note")) == ["Tiny handle"]
  expect heading(tab) == "Joint 2: Probable accident" and facts(tab)[0] == "0.0°"
  expect tab.has_text(prose, "the break would be 5.7°.")
  call(tab, "Smooth")
  expect heading(tab) == "Joint 2: Smooth" and tab.is_visible("Nothing to check.")
}

test "so is a hairpin, in either direction, and it has no mend" {
  tab = open_with("M0 0 H500 H498 V500 H0 Z")
  if each(false, true) { tab.click("Reverse direction") }
  expect to_check(tab) == ["Hairpin", "Joint 2, at 500, 0"]
  expect tab.texts(css(".tally li")) == ["0 smooth", "4 corners", "1 accident"]
  expect tab.count(css(".ring.accident")) == 1 and tab.texts(css(".note")) == ["Hairpin"]
  expect heading(tab) == "Joint 2: Probable accident" and facts(tab)[0] == "180°"
  expect tab.has_text(prose, "runs back along itself") and not tab.is_visible("Mend it")
  call(tab, "Corner")
  expect heading(tab) == "Joint 2: Intended corner" and tab.is_visible("Nothing to check.")
}

test "stepping goes through the joints in order, and round the start" {
  tab = open_with(bullet)
  tab.click("Next joint")
  expect heading(tab) == "Joint 2: Smooth"
    and facts(tab) == ["0.0°", "straight", "1.02 m", "500, 200"]
  tab.click("Previous joint")
  tab.click("Previous joint")
  expect heading(tab) == "Joint 5: Intended corner"
    and facts(tab) == ["90°", "straight", "straight", "0, 0"]
}

test "a call wins, outlasts reversing and reloading, and can be taken back" {
  tab = open_tab("/")
  call(tab, "Corner")
  expect heading(tab) == "Joint 3: Intended corner" and tab.count(css(".ring.accident")) == 3
  tab.click("Reverse direction")
  expect heading(tab) == "Joint 3: Intended corner" and tab.has_text(prose, "Your call.")
  call(tab, "Auto")
  expect heading(tab) == "Joint 3: Probable accident"
  call(tab, "Smooth")
  tab.reload()
  expect heading(tab) == "Joint 11: Probable accident" and tab.count(css(".ring.accident")) == 3
}

test "the designer can flag a joint that looks fine" {
  tab = open_with(box)
  call(tab, "Accident")
  expect tab.texts(css(".note")) == ["Flagged by you"]
}

test "the same call twice is one step, and Undo returns to the outline that it changes" {
  tab = open_tab("/")
  call(tab, "Smooth")
  call(tab, "Smooth")
  tab.click("KELVIT")
  tab.click("Undo")
  expect heading(tab) == "Joint 3: Probable accident" and tab.is_disabled("Undo")
  tab.click("Redo")
  expect tab.count(css(".ring.accident")) == 3
}

test "two tabs keep each other's calls, and neither can undo the other's" {
  (first, second) = (open_tab("/"), open_tab("/"))
  call(first, "Smooth")
  call(second, "Corner")
  expect first.count(css(".ring.accident")) == 2 and second.count(css(".ring.accident")) == 2
  expect first.is_disabled("Undo") and not second.is_disabled("Undo")
}

test "reversing keeps the loupe and the measurement where they are on the shape" {
  tab = open_with(box)
  drag_graph(tab, 80.0, 30.0)
  tab.press_in(trace, "shift+right")
  expect facts(tab) == ["1 m", "straight", "100, 400"]
  tab.click("Reverse direction")
  expect facts(tab) == ["19 m", "straight", "100, 400"]
  expect tab.texts(readout) == ["10 m along · 7.21 m apart · turns 90.0° right"]
}

test "a flat spot is explained when the loupe is on it" {
  tab = open_with("M0 280 a280 280 0 0 1 280 -280 h40 a280 280 0 0 1 280 280")
  click_graph(tab, 50.0)
  expect heading(tab) == "Flat spot" and tab.has_text(prose, "slackens for 400 mm")
}

test "mending a kink smooths it in either direction, and can be undone" {
  tab = open_tab("/")
  if each(false, true) { tab.click("Reverse direction") }
  tab.click("Mend it")
  expect heading(tab) == "Joint 3: Smooth"
    and facts(tab)[0] == "0.0°"
    and not tab.is_visible("Mend it")
  expect tab.count(css(".ring.accident")) == 3
  tab.click("Undo")
  expect heading(tab) == "Joint 3: Probable accident"
}

test "a tiny handle's mend leaves a smooth joint, or the kink that it hid" {
  tab = open_with("M0 0 H100 C100 0.01 200 0 300 90")
  expect tab.texts(effects) == ["Moves 0.2 mm."]
  tab.click("Mend it")
  expect heading(tab) == "Joint 2: Smooth" and to_check(tab) == []
  paste_outline(tab, "M0 0 H100 C100.01 0 200 10 300 90")
  tab.press("m")
  expect to_check(tab) == ["Kink of 5.7°", "Joint 2, at 100, 0"]
}

test "a stray point's mend leaves the other joints their numbers and calls, even after a reload" {
  set_time_limit(120s)
  tab = open_with(doubled_corner)
  if each(false, true) { tab.click("Reverse direction") }
  go_to_joint(tab, 4)
  call(tab, "Smooth")
  go_to_joint(tab, each(2, 3))
  expect tab.texts(effects) == ["Moves 1 mm."]
  tab.click("Mend it")
  expect heading(tab) == "Joint 2: Intended corner" and facts(tab)[3] == "600, 0"
  tab.reload()
  go_to_joint(tab, 4)
  expect joint_numbers(tab) == ["1", "2", "4", "5"]
  expect heading(tab) == "Joint 4: Smooth" and tab.has_text(prose, "Your call.")
}

test "a stray point has no mend once the other end of its line has a call" {
  tab = open_with(doubled_corner)
  for key in ["j", "2", "k", "m"] { tab.press(key) }
  expect to_check(tab) == ["Stray point", "Joint 2, at 600, 0"] and not tab.is_visible("Mend it")
}

test "when a stray point is merged into a loose end, the loupe goes there" {
  tab = open_with("M0 100 H600 M0 1 V0 H600")
  if each(false, true) { tab.click("Reverse direction") }
  tab.press("m")
  expect heading(tab) == "On the outline" and facts(tab)[2] == "0, 1" and to_check(tab) == []
}

test "the panel gives each mend's size on the wall" {
  tab = open_with(slight_and_plain_kinks)
  expect tab.texts(effects) == ["Moves 1.5 mm."]
  tab.press("n")
  expect heading(tab) == "Joint 4: Probable accident" and tab.texts(effects) == ["Moves 30 mm."]
  set_wall(tab, "3")
  expect tab.texts(effects) == ["Moves 15 mm."]
}

test "the panel names a joint that a mend would spoil, and Mend it still goes ahead" {
  tab = open_with("M0 0 H200 L400 5 L600 10")
  if each(false, true) { tab.click("Reverse direction") }
  expect tab.texts(effects) == ["Moves 25 mm, and would make joint 3 an accident."]
  tab.click("Mend it")
  expect to_check(tab) == ["Kink of 0.7°", "Joint 3, at 400, 5"]
}

test "the panel names both joints beside KELVIT's bent stem" {
  tab = open_tab("/")
  tab.click("KELVIT")
  expect heading(tab) == "Joint 61: Probable accident"
  expect tab.has_text(effects, "would make joints 60 and 62 accidents.")
}

test "all of Sondel's accidents can be mended, without making new ones" {
  tab = open_tab("/")
  for _ in 0..4 {
    tab.click("Mend it")
    tab.reload()
  }

  expect tab.texts(css(".tally li")) == ["83 smooth", "6 corners", "0 accidents"]
}

test "a flat spot is explained even when its middle is a joint" {
  tab = open_with("M0 280 a280 280 0 0 1 280 -280 h20 h20 a280 280 0 0 1 280 280")
  tab.click(css(".finding"))
  expect tab.has_text(css(".inspector"), "slackens for 400 mm")
  expect heading(tab) == "Joint 3: Smooth"
}

test "each row of To check leads to its own explanation, whatever else is in that place" {
  set_time_limit(120s)
  tab = open_with(overlapping_findings())
  tab.resize(1440, 1400)
  if each(false, true) { tab.click("Reverse direction") }
  details = tab.texts(css(".finding small"))
  expect details.size == 8
  for detail in details {
    tab.click(css(".finding small", text: detail))
    figure = detail.cut(',').0
    expect tab.has_text(
      css(".inspector"),
      if figure.starts_with("Joint") {
        figure
      } else if figure.strip_suffix(" long") is some(length) {
        "slackens for {length}"
      } else {
        "mean radius is {figure}"
      },
    )
  }
}

test "a mend that leaves a line with no length keeps a hole, and a second mend removes it" {
  tab = open_with("M0 0 H600 V400 H0 Z M100 100 H500 v0.1 v-0.1 L300 300 Z")
  for _ in 0..2 {
    expect tab.has_text(prose, "probably a point that was doubled")
    tab.press("m")
    expect tab.count(css(".stage .letters path")) == 1
    expect tab.count(css(`[d*="NaN"], [transform*="NaN"], [style*="NaN"]`)) == 0
  }

  expect tab.texts(css(".tally li")) == ["0 smooth", "7 corners", "0 accidents"]
}

// Merging the speck at joint 2 uncovers a kink, whose mend is far larger.
const speck_on_kink = "M0 0 H300 h0.1 L600 40 V400 H0 Z"

fn hold(tab: BrowserTab, key: Str) {
  tab.key_down(key)
  for _ in 0..3 { tab.key_repeat(key) }
  tab.key_up(key)
}

test "a double click or a held M makes one mend, and a separate click or press makes the next" {
  (tab, is_by_key) = (open_with(speck_on_kink), each(false, true))
  expect tab.texts(effects) == ["Moves 1 mm."]
  if is_by_key { hold(tab, "m") } else { tab.double_click("Mend it") }
  expect to_check(tab) == ["Kink of 7.6°", "Joint 2, at 300, 0"]
  expect tab.texts(effects) == ["Moves 200 mm."]
  if is_by_key { tab.press("m") } else { tab.click("Mend it") }
  expect heading(tab) == "Joint 2: Smooth"
}

type Gesture = double_click | held_m | held_enter | held_space

// Every way to ask for a mend once, with a finger that's slow to leave.
test "one gesture is one step to undo, and it's the mend that the panel offered" {
  set_time_limit(120s)
  tab = open_with(speck_on_kink)
  tab.focus("Mend it")
  match each(Gesture.all) {
    :double_click => tab.double_click("Mend it")
    :held_m => hold(tab, "m")
    :held_enter => hold(tab, "enter")
    :held_space => hold(tab, "space")
  }

  expect facts(tab)[3] == "300, 0" and tab.texts(effects) == ["Moves 200 mm."]
  tab.click("Undo")
  expect tab.is_disabled("Undo")
}
