import test_tabs { css, open_tab }

test "the first screen shows a sample on a watch back" with test_tabs {
  tab = open_tab("/")
  expect tab.count(css(".area[data-kind=screw]")) == 6
  expect tab.count(css(".engraving")) == 5
}
