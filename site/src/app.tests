import test_tabs { css, open_tab }

test "the hotel is drawn with its devices, its zones and a wire for each pair that's joined"
    with test_tabs {
  tab = open_tab("/")
  expect tab.count(css(".illustration")) == 14
  expect tab.count(css(".plate")) == 6
  expect tab.count(css(".wire")) == 11
}
