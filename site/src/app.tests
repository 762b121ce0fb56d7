import test_tabs { css, open_tab }

test "every device has an illustration" with test_tabs {
  expect open_tab("/").count(css(".illustration")) == 22
}
