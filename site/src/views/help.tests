import test_tabs { css, open_tab }

with test_tabs

test "shortcuts do nothing in a field or under the help" {
  tab = open_tab("/")
  tab.press_in(css(".wall input"), "1")
  tab.click("Help")
  expect tab.is_visible("Call this joint smooth")
  tab.press("1")
  tab.click("Close")
  expect tab.count(css(".ring.accident")) == 4
  tab.press("1")
  expect tab.count(css(".ring.accident")) == 3
}
