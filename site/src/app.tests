import test_tabs { css, open_tab, wait }

with test_tabs

test "the page paints a night sky above snow" {
  tab = open_tab("/")
  wait(100ms)
  expect tab.color_at(css("canvas"), 5.0, 5.0).r < 40
  expect tab.color_at(css("canvas"), 5.0, 690.0).r > 100
}
