import test_tabs { css, open_tab }

test "the first scene has seven things on its shelf" with test_tabs {
  expect open_tab("/").count(css(".item")) == 7
}
