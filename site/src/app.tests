import test_tabs { css, open_tab }

test "the first screen shows the example pass, which a tree cuts in two" with test_tabs {
  tab = open_tab("/")
  expect tab.count(css(".track.clear")) == 2
  expect tab.texts(css(".compass b")) == ["NW", "N", "NE", "E", "SE", "S", "SW"]
}
