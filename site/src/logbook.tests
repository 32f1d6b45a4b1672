import test_tabs { css, wait }
import ./playing { open_game, ride_to_town, start_ride }

with test_tabs

test "a slower ride on the same route leaves its best time, and its one row" {
  set_time_limit(6m)
  tab = start_ride("/?route=7")
  tab.set_frame_rate(5)
  ride_to_town(tab)
  tab.key_up("right")
  expect tab.texts(css(".slip .total")) == ["3:12.4"]

  tab.click("Ride it again")
  wait(280s)
  expect tab.texts(css(".slip .total")) == ["4:39.2"]
  expect tab.texts(css(".tally div")).last() == "Best on this route 3:12.4"
  tab.click("Close")
  tab.click("Logbook")
  expect tab.texts(css("tbody tr")) == ["Route 7 3:12.4 0"]
}

test "the logbook lists the best times, quickest first, and each leads to its route" {
  tab = open_game()
  tab.click("Logbook")
  expect tab.is_visible("No mail delivered yet.")
  text = `{"best":[{"route":7,"ticks":9000,"changes":3},{"route":42,"ticks":7505,"changes":5}]}`
  tab.store(:local, "records", text)
  expect tab.texts(css("tbody tr")) == ["Route 42 2:30.1 5", "Route 7 3:00.0 3"]
  last_cell = tab.bounding_box(css("td", text: "5"))
  expect last_cell.x + last_cell.width < 360.0
  tab.click("Route 7")
  expect tab.texts(css(".horse b")) == ["Quill", "Ginger"]
}

test "a bad row in the logbook loses no other, even after the next delivery" {
  set_time_limit(3m)
  tab = open_game()
  text = `{"best":[{"route":7,"ticks":9000,"changes":3},{"route":0,"ticks":7505,"changes":5}]}`
  tab.store(:local, "records", text)
  tab.reload()
  tab.click("Logbook")
  expect tab.texts(css("tbody tr")) == ["Route 7 3:00.0 3"]

  tab.click("Close")
  tab.click("Take the mail")
  tab.set_frame_rate(5)
  ride_to_town(tab)
  total = tab.texts(css(".total"))[0]
  tab.reload()
  tab.click("Logbook")
  expect tab.texts(css("tbody tr")).sorted() == ["Route 1860 {total} 0", "Route 7 3:00.0 3"]
}
