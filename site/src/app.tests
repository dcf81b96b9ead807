import test_tabs { css, open_tab, wait }

with test_tabs

test "the page paints a dusk sky" {
  tab = open_tab("/")
  wait(100ms)
  sky = tab.color_at(css("#roadside"), 5.0, 5.0)
  expect sky.a == 255 and sky.b > sky.r
}
