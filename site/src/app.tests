import test_tabs { css, open_tab, wait }
import ./playing { start_ride }

with test_tabs

test "the page paints a blue sky over green grass" {
  tab = open_tab("/")
  wait(100ms)
  (sky, grass) = (tab.color_at(css("canvas"), 5.0, 5.0), tab.color_at(css("canvas"), 5.0, 450.0))
  expect sky.b > sky.r + 50 and grass.g > grass.b + 50
}

test "random clicks and keys break nothing" {
  set_time_limit(3m)
  start_ride().run_random_steps(40)
}
