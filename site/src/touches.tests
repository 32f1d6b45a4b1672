import test_tabs { BrowserTab, css, role, wait }
import ./playing {
  card_buttons, is_held, is_sound_on, screens, slip_buttons, start_ride, start_try,
}
import ./riders { follow_hints }

with test_tabs

fn touch_middle(tab: BrowserTab, target: Str, finger: Int = 1) {
  box = tab.bounding_box(target)
  tab.finger_down(target, box.width / 2.0, box.height / 2.0, finger: finger)
}

// The card comes with the first frame after the leap, which is 0.6 s after the step.
fn step_across_at_lone_elm(tempo: Str = "Full speed") -> BrowserTab {
  tab = start_try("Lone Elm", tempo: tempo)
  follow_hints(tab)
  tab.press("space")
  tab
}

test "a finger that's on a riding control when the card comes leaves it there" {
  set_time_limit(6m)
  (width, height, control) = each((360, 640, "Shorten"), (320, 568, "Urge"), (320, 568, "Rein"))
  held = each(300ms, 2s)
  tab = step_across_at_lone_elm()
  tab.resize(width, height)
  wait(300ms)
  touch_middle(tab, control)
  wait(held)
  expect tab.count(css(".try-card")) == 1
  tab.finger_up()
  expect tab.texts(css(".try-card h2")) == ["Made 1 of 1"]

  // A new touch works once the card's half second is up, however lately that finger lifted.
  wait(if held == 2s { 100ms } else { 500ms })
  tab.tap("Done")
  expect tab.is_visible("Take the mail")
}

fn card_at_lone_elm(tempo: Str = "Full speed") -> BrowserTab {
  tab = step_across_at_lone_elm(tempo: tempo)
  tab.resize(360, 640)
  for _ in 0..20 {
    wait(100ms)
    if tab.count(css(".try-card")) == 1 { return tab }
  }

  panic("the card never came")
}

test "a tap on Done does nothing after 0.3 s, and works after 0.7 s, also at half speed" {
  set_time_limit(4m)
  tab = card_at_lone_elm(tempo: each("Full speed", "Half speed"))
  wait(300ms)
  tab.tap("Done")
  expect tab.texts(css(".try-card h2")) == ["Made 1 of 1"]
  wait(400ms)
  tab.tap("Done")
  expect tab.is_visible("Take the mail")
}

// The slip comes in 0.4 s.
fn nearly_in_town() -> BrowserTab {
  tab = start_ride("/?route=7")
  tab.set_frame_rate(5)
  tab.key_down("right")
  wait(192s)
  tab.resize(390, 844)
  expect tab.texts(role(:timer)) == ["3:12.0"]
  tab
}

test "a finger that's on a riding control when the slip comes leaves it there" {
  set_time_limit(4m)
  tab = nearly_in_town()
  touch_middle(tab, "Steer up")
  wait(500ms)
  expect tab.count(css(".slip")) == 1
  tab.finger_up()
  expect tab.texts(css(".slip .total")) == ["3:12.4"]
}

test "no button of the card or the slip takes a touch from its first half second, however long" {
  set_time_limit(8m)
  (is_slip, held) = each((false, 1ms), (false, 5s), (true, 1ms))
  tab = if is_slip { nearly_in_town() } else { card_at_lone_elm() }
  if is_slip { wait(400ms) }
  buttons = if is_slip { slip_buttons() } else { card_buttons }
  expect tab.count(css("dialog button:not(.toast *)")) == buttons.size
  shown = tab.screen()
  for time in [0ms, 499ms] {
    wait(time)
    for button in buttons {
      tab.tap(button)
      expect tab.screen() == shown and tab.is_focused(css("dialog header"))
    }
  }

  last = buttons[buttons.size - 1]
  touch_middle(tab, last)
  wait(held)
  tab.finger_up()
  expect tab.screen() == shown
  tab.tap(last)
  expect tab.texts(role(:timer)) == ["0:00.0"]
}

// `show` brings up the dialog by the keyboard, and `hide` takes it away.
fn expect_no_earlier_touch_to_press(tab: BrowserTab, buttons: [Text], show: fn(), hide: fn()) {
  for button in buttons {
    tab.focus(button)
    (box, shown) = (tab.bounding_box(button), tab.texts(css("dialog")))
    hide()
    tab.finger_down(css(".game"), box.x + box.width / 2.0, box.y + box.height / 2.0)
    show()
    wait(600ms)
    tab.finger_up()
    expect tab.texts(css("dialog")) == shown
  }
}

test "a touch that began before the pause menu presses nothing on it, on any screen" {
  set_time_limit(5m)
  tab = start_ride()
  tab.press("escape")
  for (width, height) in screens {
    tab.resize(width, height)
    expect_no_earlier_touch_to_press(
      tab,
      ["Give up", "Start over", "Ride on"],
      () => tab.press("escape"),
      () => tab.press("escape"),
    )
  }

  // The menu has no half second of its own.
  tab.press("escape")
  tab.press("escape")
  tab.tap("Ride on")
  expect tab.count(css("dialog")) == 0
}

test "a touch that began before I came back to the slip presses nothing on it" {
  set_time_limit(5m)
  tab = nearly_in_town()
  wait(1s)
  tab.resize(1280, 800)
  expect_no_earlier_touch_to_press(
    tab,
    slip_buttons(),
    () => {
      tab.press("escape")
      tab.press_in("Give up", "enter")
    },
    () => tab.press_in(slip_buttons()[0], "enter"),
  )
}

test "Enter, Escape and the mouse work 0.1 s after the card comes, even after a touch that didn't" {
  set_time_limit(5m)
  way = each("enter", "escape", "click")
  tab = card_at_lone_elm()
  wait(100ms)
  touch_middle(tab, "Next station")
  tab.finger_up()
  if way == "click" { tab.click("Done") } else { tab.press(way) }

  // The half second goes with the card.
  if way == "enter" {
    expect tab.texts(css(".horse b")) == ["Quill", "Ginger"]
    tab.tap("Pause")
    expect tab.is_visible("Ride on")
  } else {
    tab.tap("Logbook")
    expect tab.is_visible("No mail delivered yet.")
  }
}

test "a second finger's tap works Sound and Pause, while the first holds Urge" {
  set_time_limit(2m)
  (width, height) = each((390, 844), (844, 390))
  tab = start_ride()
  tab.resize(width, height)
  touch_middle(tab, "Urge")
  wait(1s)
  touch_middle(tab, "Sound", finger: 2)
  tab.finger_up(finger: 2)
  expect not is_sound_on(tab) and is_held(tab, "Urge")
  wait(1s)
  touch_middle(tab, "Pause", finger: 2)
  tab.finger_up(finger: 2)
  wait(1s)
  tab.finger_up()
  wait(1s)
  expect tab.is_visible("Ride on") and tab.texts(role(:timer)) == ["0:02.0"]
}

test "Sound and Pause act once for each tap, whatever other fingers are down" {
  set_time_limit(5m)
  tab = start_ride()
  var is_on = true
  hands: List<List<Text>> = [
    [],
    ["Rein"],
    ["Step across"],
    [css("canvas")],
    ["Steer up", "Shorten", "Urge"],
  ]
  for others in hands {
    for index, other in others { touch_middle(tab, other, finger: index + 2) }
    for held in [0ms, 0ms, 1s] {
      touch_middle(tab, "Sound")
      wait(held)
      tab.finger_up()
      is_on = not is_on
      expect is_sound_on(tab) == is_on
    }

    touch_middle(tab, "Pause")
    tab.finger_up()
    for index, _ in others { tab.finger_up(finger: index + 2) }
    expect tab.is_visible("Ride on")
    tab.press("escape")
    expect is_sound_on(tab) == is_on
  }
}

test "a click or Enter switches Sound once, and a finger that slides off or is interrupted doesn't" {
  set_time_limit(2m)
  tab = start_ride()
  tab.tap("Sound")
  expect not is_sound_on(tab)
  tab.click("Sound")
  expect is_sound_on(tab)
  tab.tap("Sound")
  tab.press_in("Sound", "enter")
  expect is_sound_on(tab)

  touch_middle(tab, "Sound")
  tab.finger_move("Sound", 10.0, 120.0)
  tab.finger_up()
  expect is_sound_on(tab)
  touch_middle(tab, "Urge", finger: 2)
  touch_middle(tab, "Sound")
  tab.finger_move("Sound", 10.0, 120.0)
  tab.finger_up()
  expect is_sound_on(tab)
  touch_middle(tab, "Sound")
  tab.cancel_touch()
  expect is_sound_on(tab)
}

test "Sound takes a tap during which another finger lands, or lifts" {
  tab = start_ride()
  touch_middle(tab, "Sound")
  touch_middle(tab, "Urge", finger: 2)
  tab.finger_up()
  expect not is_sound_on(tab) and is_held(tab, "Urge")
  touch_middle(tab, "Sound")
  tab.finger_up(finger: 2)
  tab.finger_up()
  expect is_sound_on(tab)
}

// The second tap lands outside the menu, where a later one would close it.
test "a double tap on Pause leaves the ride paused, with or without a thumb on Urge" {
  set_time_limit(1m)
  tab = start_ride()
  pause = tab.bounding_box("Pause")
  if each(false, true) { touch_middle(tab, "Urge", finger: 2) }
  touch_middle(tab, "Pause")
  tab.finger_up()
  wait(150ms)
  menu = tab.bounding_box(css("dialog"))
  tab.finger_down(css("dialog"), pause.x + 15.0 - menu.x, pause.y + 15.0 - menu.y)
  tab.finger_up()
  expect tab.is_visible("Ride on")
}
