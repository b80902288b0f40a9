import test_tabs { BrowserTab, css }
import ./helpers { box, click_graph, drag_graph, open_with, readout, trace }

with test_tabs

// Each press moves the loupe a twentieth of the way round, which on the box is 1 m.
fn step(tab: BrowserTab, key: Str, count: Int) {
  for _ in 0..count { tab.press_in(trace, "shift+{key}") }
}

test "the cursors measure through the start, or the other way round" {
  tab = open_with(box)
  step(tab, "left", 3)
  tab.click("Put A here")
  step(tab, "right", 7)
  tab.click("Put B here")
  expect tab.texts(readout) == ["7 m along, through the start · 5 m apart · turns 90.0° left"]
  expect tab.count(css(".measured .band")) == 2 and tab.count(css(".stage .stretch")) == 2

  tab.click("Measure the other way round")
  expect tab.texts(readout) == ["13 m along · 5 m apart · turns 270.0° left"]
  tab.click("Clear the cursors")
  expect tab.count(css(".flag")) == 0 and tab.count(css(".stretch")) == 0
}

// The box's corners are at 0%, 30%, 50% and 80% of the graph.
test "a drag measures what it passed over, in either direction" {
  tab = open_with(box)
  if each(true, false) { drag_graph(tab, 30.0, 80.0) } else { drag_graph(tab, 80.0, 30.0) }
  expect tab.texts(readout) == ["10 m along · 7.21 m apart · turns 90.0° left"]
}

test "a drag off the end of the graph goes on round a closed shape" {
  tab = open_with("M20 400 H0 V0 H600 V400 Z")
  drag_graph(tab, 71.0, 101.0)
  expect tab.texts(readout) == ["6 m along, through the start · 6 m apart · no net turn"]
}

test "on an open outline it stops at the end" {
  tab = open_with("M0 400 H600 V0")
  drag_graph(tab, 60.0, 101.0)
  expect tab.texts(readout) == ["4 m along · 4 m apart · no net turn"]
  expect not tab.is_visible("Measure the other way round")
}

test "a cursor can be dragged by itself, and a click leaves both alone" {
  tab = open_with(box)
  drag_graph(tab, 30.0, 80.0)
  drag_graph(tab, 80.0, 50.0)
  click_graph(tab, 10.0)
  expect tab.texts(readout) == ["4 m along · 4 m apart · no net turn"]
}

test "Escape during a drag puts the last measurement back" {
  tab = open_with(box)
  drag_graph(tab, 30.0, 50.0)
  tab.point_at(trace, 60.0, 60.0)
  tab.pointer_down()
  tab.point_at(trace, 90.0, 60.0)
  tab.press("escape")
  tab.point_at(trace, 95.0, 60.0)
  tab.pointer_up()
  expect tab.texts(readout) == ["4 m along · 4 m apart · no net turn"]
}

test "the cursors stay with their own contour" {
  tab = open_with("{box} M100 100 H200")
  drag_graph(tab, 30.0, 50.0)
  tab.click("Contour 2")
  expect tab.count(css(".flag")) == 0
  tab.click("Contour 1")
  expect tab.texts(css(".flag")) == ["A", "B"]
}
