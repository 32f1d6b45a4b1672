import test_tabs { css, open_tab, wait }

with test_tabs

test "the page paints a blue sky over green grass" {
  tab = open_tab("/")
  wait(100ms)
  (sky, grass) = (tab.color_at(css("canvas"), 5.0, 5.0), tab.color_at(css("canvas"), 5.0, 600.0))
  expect sky.b > sky.r + 50 and grass.g > grass.b + 50
}
