import test_tabs { BrowserTab, css, open_tab, role, wait }
import ./keys { commands }
import ./playing { is_held, open_game, start_ride }

with test_tabs

test "the page paints a blue sky over green grass" {
  tab = open_tab("/")
  wait(100ms)
  (sky, grass) = (tab.color_at(css("canvas"), 5.0, 5.0), tab.color_at(css("canvas"), 5.0, 450.0))
  expect sky.b > sky.r + 50 and grass.g > grass.b + 50
}

test "Space doesn't press the Pause button that still has the focus" {
  tab = start_ride()
  tab.click("Pause")
  expect tab.is_visible("Ride on")
  tab.press("escape")
  tab.press("space")
  tab.press("shift+space")
  expect not tab.is_visible("Ride on")
}

test "a ride stays paused while Escape is held down" {
  tab = start_ride()
  tab.key_down("escape")
  tab.key_repeat("escape")
  tab.key_up("escape")
  expect tab.is_visible("Ride on")
  tab.press("escape")
  expect not tab.is_visible("Ride on")
}

// What the page shows after some keys, at a moment when there's a fresh horse to step onto.
fn screen_after(keys: fn(BrowserTab)) -> Text {
  tab = open_game()
  tab.store(:local, "muted", none)
  tab.click("Take the mail")
  tab.set_frame_rate(5)
  wait(12s)
  keys(tab)
  shown = tab.screen()
  tab.close()
  shown
}

test "holding a shortcut down, or adding Shift, does just what one press does" {
  set_time_limit(3m)
  key = each(commands.map(command => command.keys))
  held = screen_after(tab => {
    tab.key_down(key)
    tab.key_repeat(key)
    tab.key_up(key)
  })

  pressed = screen_after(tab => tab.press(key))
  expect held == pressed
  expect screen_after(tab => tab.press("shift+{key}")) == pressed
}

test "Space tries the step while Shift is held" {
  set_time_limit(2m)
  expect screen_after(tab => tab.press("shift+space")).contains("Not yet")
}

test "two fingers hold two controls, until they're lifted or interrupted" {
  tab = start_ride()
  tab.finger_down("Urge", 10.0, 10.0, finger: 1)
  tab.finger_down("Shorten", 10.0, 10.0, finger: 2)
  expect is_held(tab, "Urge") and is_held(tab, "Shorten")
  tab.finger_up(finger: 1)
  expect not is_held(tab, "Urge") and is_held(tab, "Shorten")
  tab.cancel_touch()
  expect not is_held(tab, "Shorten")
}

test "a mouse that's let go away from its button lets go of the control" {
  tab = start_ride()
  tab.hover("Rein")
  tab.pointer_down()
  tab.point_at(css("canvas"), 100.0, 100.0)
  expect is_held(tab, "Rein")
  tab.pointer_up()
  expect not is_held(tab, "Rein")
}

test "the sound stays off after a reload, and M turns it back on" {
  tab = start_ride()
  tab.click("Sound")
  tab.reload()
  tab.click("Take the mail")
  expect tab.attribute("Sound", "aria-pressed") == "false"
  tab.press("m")
  expect tab.attribute("Sound", "aria-pressed") == "true"
}

test "random clicks and keys break nothing" {
  set_time_limit(3m)
  start_ride().run_random_steps(40)
}

test "the map shows how far the mail has come" {
  tab = start_ride()
  wait(5s)

  // That's 50 m of the 2,030.
  expect (tab.attribute(css(".route-map .mail"), "style") else "").contains("2.4%")
}
