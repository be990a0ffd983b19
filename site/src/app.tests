import test_tabs { css, open_tab }

with test_tabs

test "a turn is half a month" {
  tab = open_tab("/")
  expect tab.texts(css("#date")) == ["Early January, year 1"]
  tab.click("Next turn")
  expect tab.texts(css("#date")) == ["Late January, year 1"]
}
