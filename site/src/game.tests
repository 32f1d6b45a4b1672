import test_tabs { css, role, wait }
import ./playing { is_held, open_game, ride_to_town, start_ride }

with test_tabs

test "the clock starts from zero, however long the title has shown" {
  tab = open_game()
  wait(3s)
  tab.click("Take the mail")
  expect tab.texts(role(:timer)) == ["0:00.0"]
  wait(2s)
  expect tab.texts(role(:timer)) == ["0:02.0"]
}

test "a pause stops the clock, and lets go of the keys" {
  tab = start_ride()
  tab.key_down("right")
  wait(1s)
  expect is_held(tab, "Urge")
  tab.press("escape")
  wait(5s)
  tab.click("Ride on")
  expect tab.texts(role(:timer)) == ["0:01.0"] and not is_held(tab, "Urge")
}

test "leaving the tab pauses the ride, which can then be started over or given up" {
  tab = start_ride()
  wait(1s)
  tab.hide()
  tab.show()
  tab.click("Start over")
  expect tab.texts(role(:timer)) == ["0:00.0"]
  tab.click("Pause")
  tab.click("Give up")
  expect tab.is_focused("Take the mail")
}

test "giving up a try goes back to the slip or to the title, whichever that try came from" {
  set_time_limit(4m)
  tab = start_ride("/?route=7")
  tab.set_frame_rate(5)
  ride_to_town(tab)
  tab.key_up("right")
  tab.click(css(".change button[aria-description='Cold Spring']"))
  tab.press("escape")
  tab.click("Give up")
  expect tab.texts(css(".slip .total")) == ["3:12.4"]

  tab.click("Close")
  tab.click("Practice")
  tab.click(css(".stations b", text: "Cold Spring"))
  expect tab.has_text(css(".horse.mount p"), "Ginger 36 km/h")
  expect tab.attribute(css(".mount .level"), "aria-valuenow") == "50"
  tab.press("escape")
  tab.click("Give up")
  expect tab.is_visible("Take the mail") and tab.count(css(".slip")) == 0
}

// That ride takes 143 s.
test "the ride behind the title brings no slip, and saves nothing" {
  set_time_limit(3m)
  tab = open_game("/?route=7")
  tab.set_frame_rate(5)
  wait(200s)
  expect tab.count(css(".slip")) == 0 and tab.value("Route") == "7"
  expect tab.stored_keys(:local) == []
  tab.click("Logbook")
  expect tab.is_visible("No mail delivered yet.")
}
