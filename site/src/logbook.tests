import test_tabs { css, wait }
import ./playing { ride_to_town, start_ride }

with test_tabs

test "a slower ride on the same route leaves its best time, and its one row" {
  set_time_limit(6m)
  tab = start_ride("/?route=7")
  tab.set_frame_rate(5)
  ride_to_town(tab)
  tab.key_up("right")
  expect tab.texts(css(".slip .total")) == ["3:12.4"]

  tab.click("Ride it again")
  wait(280s)
  expect tab.texts(css(".slip .total")) == ["4:39.2"]
  expect tab.texts(css(".tally div")).last() == "Best on this route 3:12.4"
  tab.click("Close")
  tab.click("Logbook")
  expect tab.texts(css("tbody tr")) == ["Route 7 3:12.4 0"]
}
