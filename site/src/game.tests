import test_tabs { BrowserTab, css, wait }
import ./playing { start_ride }

with test_tabs

fn step_while_racing_past() -> BrowserTab {
  tab = start_ride("/?route=7")
  tab.key_down("right")
  wait(9s)
  tab.press("space")
  tab.key_up("right")
  expect tab.texts(css(".toast span"))
    == ["Not yet: 3.9 m apart, 20.9 km/h off the pace, 28% out of step."]
  tab
}

test "on a phone, a failed step's message leaves the clock in sight" {
  set_time_limit(2m)
  tab = step_while_racing_past()
  tab.resize(390, 844)
  expect not tab.bounding_box(css(".toast")).overlaps(tab.bounding_box(css(".clock")))
}
