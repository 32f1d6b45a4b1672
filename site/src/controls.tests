test "the stride can be changed from a Russian keyboard" {
  expect control_for(KeyEvent { key: "ф", code: "KeyA" }) == Control.lengthen
}
