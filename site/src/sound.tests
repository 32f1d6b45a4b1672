import test_tabs { BrowserTab, css }
import ./playing { open_game, start_ride }

with test_tabs

fn hold_m(tab: BrowserTab) {
  tab.key_down("m")
  for _ in 0..3 { tab.key_repeat("m") }
  tab.key_up("m")
}

test "M turns the sound off and on while the ride stays paused" {
  tab = start_ride()
  tab.press("escape")
  tab.press("m")
  expect tab.attribute(css("[aria-label=Sound]"), "aria-pressed") == "false"
  expect tab.is_visible("Ride on")
  hold_m(tab)
  expect tab.attribute(css("[aria-label=Sound]"), "aria-pressed") == "true"
  expect tab.is_visible("Ride on")
}

test "an m that's typed in the Route box leaves the sound as it was" {
  tab = open_game()
  tab.type("Route", "m")
  expect tab.value("Route") == "m"
  tab.type("Route", "7")
  tab.click("Take the mail")
  expect tab.attribute("Sound", "aria-pressed") == "true"
}
