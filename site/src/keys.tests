import test_tabs { BrowserTab, css, wait }
import ./playing { open_game, start_ride }
import ./riders { follow_hints }
import ./rules/route { Route }

with test_tabs

test "Space doesn't press the Pause button that still has the focus" {
  tab = start_ride()
  tab.click("Pause")
  expect tab.is_visible("Ride on")
  tab.press("escape")
  tab.press("space")
  tab.press("shift+space")
  expect not tab.is_visible("Ride on")
}

test "a ride stays paused while Escape is held down" {
  tab = start_ride()
  tab.key_down("escape")
  tab.key_repeat("escape")
  tab.key_up("escape")
  expect tab.is_visible("Ride on")
  tab.press("escape")
  expect not tab.is_visible("Ride on")
}

// What the page shows after some keys, at a moment when there's a fresh horse to step onto.
fn screen_after(keys: fn(BrowserTab)) -> Text {
  tab = open_game()
  tab.store(:local, "muted", none)
  tab.click("Take the mail")
  tab.set_frame_rate(5)
  wait(12s)
  keys(tab)
  shown = tab.screen()
  tab.close()
  shown
}

test "holding a shortcut down, or adding Shift, does just what one press does" {
  set_time_limit(3m)
  key = each(commands.map(command => command.keys))
  held = screen_after(tab => {
    tab.key_down(key)
    tab.key_repeat(key)
    tab.key_up(key)
  })

  pressed = screen_after(tab => tab.press(key))
  expect held == pressed
  expect screen_after(tab => tab.press("shift+{key}")) == pressed
}

test "Space tries the step while Shift is held" {
  set_time_limit(2m)
  expect screen_after(tab => tab.press("shift+space")).contains("Not yet")
}

test "holding Space down doesn't step when the gauges turn green" {
  set_time_limit(2m)
  tab = start_ride()
  tab.key_down("space")
  follow_hints(tab)
  tab.key_repeat("space")
  expect tab.texts(css(".horse.mount b")) == [Route(1860).first_horse.name]
}
