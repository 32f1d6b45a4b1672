import test_tabs { css, role, wait }
import ./playing { messages, start_ride }

with test_tabs

test "once the last horse has gone, the distance to town takes the gauges' place" {
  set_time_limit(3m)
  tab = start_ride("/?route=7")
  tab.set_frame_rate(5)
  tab.key_down("right")
  wait(185s)
  expect tab.texts(role(:timer)) == ["3:05.0"]
  expect tab.texts(css(".hint")) == ["Rein in (10 m left)"] and tab.count(css(".gauge")) == 3

  wait(1s)
  expect tab.texts(css(".hint")) == ["Ride for the post office!"]
  expect messages(tab) == ["Too late. Vesper has turned for home."]
  expect tab.texts(css(".last-leg")) == ["70 m to Fort Patience"] and tab.count(css(".gauge")) == 0
  expect tab.texts(css(".horse b")) == ["Quill"]
}
