import test_tabs { css, open_tab }

test "the page opens on a wood" with test_tabs {
  tab = open_tab("/")
  expect tab.is_visible(css("canvas.map"))
}
