import test_tabs { css, wait }
import ./playing { start_ride }

test "the stride can be changed from a Russian keyboard" {
  expect control_for(KeyEvent { key: "ф", code: "KeyA" }) == Control.lengthen
}

// The other characters are from Russian, Greek, Hebrew and Thai keyboards, and a Mac's Option key.
test "a letter's key is the same control, whatever character it types" {
  for key in ["a", "A", "ф", "Ф", "α", "ש", "ฟ", "å"] {
    expect control_for(KeyEvent { key, code: "KeyA" }) == Control.lengthen
  }

  for key in ["d", "D", "в", "В", "δ", "ג", "ก", "∂"] {
    expect control_for(KeyEvent { key, code: "KeyD" }) == Control.shorten
  }
}

test "on a French keyboard, the key that's marked A lengthens the stride, and no other does" {
  expect control_for(KeyEvent { key: "a", code: "KeyQ" }) == Control.lengthen
  expect control_for(KeyEvent { key: "q", code: "KeyA" }) is none
}

test "opposite keys cancel out, and a finger can take a control over from its key" with test_tabs {
  tab = start_ride("/?route=7")
  tab.key_down("left")
  tab.key_down("right")
  wait(2s)
  expect playing.is_held(tab, "Rein") and playing.is_held(tab, "Urge")
  expect tab.has_text(css(".horse.mount p"), "Quill 36 km/h")

  tab.key_up("left")
  tab.finger_down("Urge", 10.0, 10.0)
  tab.key_up("right")
  wait(1s)
  expect playing.is_held(tab, "Urge") and tab.has_text(css(".horse.mount p"), "Quill 45 km/h")
  tab.finger_up()
  expect not playing.is_held(tab, "Urge")
}

test "two fingers hold two controls, until they're lifted or interrupted" with test_tabs {
  tab = start_ride()
  tab.finger_down("Urge", 10.0, 10.0, finger: 1)
  tab.finger_down("Shorten", 10.0, 10.0, finger: 2)
  expect playing.is_held(tab, "Urge") and playing.is_held(tab, "Shorten")
  tab.finger_up(finger: 1)
  expect not playing.is_held(tab, "Urge") and playing.is_held(tab, "Shorten")
  tab.cancel_touch()
  expect not playing.is_held(tab, "Shorten")
}

test "a mouse that's let go away from its button lets go of the control" with test_tabs {
  tab = start_ride()
  tab.hover("Rein")
  tab.pointer_down()
  tab.point_at(css("canvas"), 100.0, 100.0)
  expect playing.is_held(tab, "Rein")
  tab.pointer_up()
  expect not playing.is_held(tab, "Rein")
}
