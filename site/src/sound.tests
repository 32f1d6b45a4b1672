import test_tabs { BrowserTab, css }
import ./playing { is_sound_on, open_game, ride_to_town, start_ride, wait_for_card }

with test_tabs

fn hold_m(tab: BrowserTab) {
  tab.key_down("m")
  for _ in 0..3 { tab.key_repeat("m") }
  tab.key_up("m")
}

test "M turns the sound off and on while the ride stays paused" {
  tab = start_ride()
  tab.press("escape")
  tab.press("m")
  expect not is_sound_on(tab)
  expect tab.is_visible("Ride on")
  hold_m(tab)
  expect is_sound_on(tab)
  expect tab.is_visible("Ride on")
}

test "an m that's typed in the Route box leaves the sound as it was" {
  tab = open_game()
  tab.type("Route", "m")
  expect tab.value("Route") == "m"
  tab.type("Route", "7")
  tab.click("Take the mail")
  expect is_sound_on(tab)
}

// The title has no Sound button, so this looks at what's saved.
fn expect_m_to_toggle_once_a_press(tab: BrowserTab) {
  shown = tab.screen()
  tab.press("m")
  expect tab.stored(:local, "muted") == "true"
  hold_m(tab)
  expect tab.stored(:local, "muted") == "false"
  tab.press("shift+m")
  expect tab.stored(:local, "muted") == "true"
  tab.press("ctrl+m")
  expect tab.stored(:local, "muted") == "true"
  tab.press("m")
  expect tab.screen() == shown
}

test "on every screen, each press of M turns the sound on or off, and does nothing else" {
  set_time_limit(3m)
  tab = open_game()
  expect_m_to_toggle_once_a_press(tab)

  // Space still presses a button wherever there's no step to take.
  tab.press_in("Logbook", "space")
  expect_m_to_toggle_once_a_press(tab)
  tab.press_in("Close", "space")
  tab.click("Take the mail")
  expect_m_to_toggle_once_a_press(tab)
  tab.press("escape")
  tab.click(css("dialog h2"))
  expect_m_to_toggle_once_a_press(tab)
  tab.press_in("Ride on", "space")
  tab.set_frame_rate(5)
  ride_to_town(tab)
  expect_m_to_toggle_once_a_press(tab)
}

test "M works on the list of stations, in a try and on its card" {
  set_time_limit(3m)
  tab = open_game()
  tab.click("Practice")
  expect_m_to_toggle_once_a_press(tab)
  tab.click(css(".stations li:first-child button"))
  expect_m_to_toggle_once_a_press(tab)
  tab.set_frame_rate(5)
  tab.key_down("right")
  wait_for_card(tab)
  expect_m_to_toggle_once_a_press(tab)
}

test "the sound stays off after a reload, and M turns it back on" {
  tab = start_ride()
  tab.click("Sound")
  tab.reload()
  tab.click("Take the mail")
  expect not is_sound_on(tab)
  tab.press("m")
  expect is_sound_on(tab)
}
