import test_tabs { BrowserTab, css, role, wait }
import ./playing { follow_hints, start_ride, start_try }

with test_tabs

fn touch_middle(tab: BrowserTab, target: Str, finger: Int = 1) {
  box = tab.bounding_box(target)
  tab.finger_down(target, box.width / 2.0, box.height / 2.0, finger: finger)
}

// The card comes with the first frame after the leap, which is 0.6 s after the step.
fn step_across_at_lone_elm(tempo: Str = "Full speed") -> BrowserTab {
  tab = start_try("Lone Elm", tempo: tempo)
  follow_hints(tab)
  tab.press("space")
  tab
}

test "a finger that's on a riding control when the card comes leaves it there" {
  set_time_limit(6m)
  (width, height, control) = each((360, 640, "Shorten"), (320, 568, "Urge"), (320, 568, "Rein"))
  held = each(300ms, 2s)
  tab = step_across_at_lone_elm()
  tab.resize(width, height)
  wait(300ms)
  touch_middle(tab, control)
  wait(held)
  expect tab.count(css(".try-card")) == 1
  tab.finger_up()
  expect tab.texts(css(".try-card h2")) == ["Made 1 of 1"]
}

fn card_at_lone_elm(tempo: Str = "Full speed") -> BrowserTab {
  tab = step_across_at_lone_elm(tempo: tempo)
  tab.resize(360, 640)
  for _ in 0..20 {
    wait(100ms)
    if tab.count(css(".try-card")) == 1 { return tab }
  }

  panic("the card never came")
}

test "a tap on Done does nothing after 0.3 s, and works after 0.7 s, also at half speed" {
  set_time_limit(4m)
  tab = card_at_lone_elm(tempo: each("Full speed", "Half speed"))
  wait(300ms)
  tab.tap("Done")
  expect tab.texts(css(".try-card h2")) == ["Made 1 of 1"]
  wait(400ms)
  tab.tap("Done")
  expect tab.is_visible("Take the mail")
}

test "a finger that's on a riding control when the slip comes leaves it there" {
  set_time_limit(4m)
  tab = start_ride("/?route=7")
  tab.set_frame_rate(5)
  tab.key_down("right")
  wait(192s)
  tab.resize(390, 844)
  expect tab.texts(role(:timer)) == ["3:12.0"]
  touch_middle(tab, "Steer up")
  wait(500ms)
  expect tab.count(css(".slip")) == 1
  tab.finger_up()
  expect tab.texts(css(".slip .total")) == ["3:12.4"]
}
