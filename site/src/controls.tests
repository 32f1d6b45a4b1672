test "the stride can be changed from a Russian keyboard" {
  expect control_for(KeyEvent { key: "ф", code: "KeyA" }) == Control.lengthen
}

// The other characters are from Russian, Greek, Hebrew and Thai keyboards, and a Mac's Option key.
test "a letter's key is the same control, whatever character it types" {
  for key in ["a", "A", "ф", "Ф", "α", "ש", "ฟ", "å"] {
    expect control_for(KeyEvent { key, code: "KeyA" }) == Control.lengthen
  }

  for key in ["d", "D", "в", "В", "δ", "ג", "ก", "∂"] {
    expect control_for(KeyEvent { key, code: "KeyD" }) == Control.shorten
  }
}

test "on a French keyboard, the key that's marked A lengthens the stride, and no other does" {
  expect control_for(KeyEvent { key: "a", code: "KeyQ" }) == Control.lengthen
  expect control_for(KeyEvent { key: "q", code: "KeyA" }) is none
}
