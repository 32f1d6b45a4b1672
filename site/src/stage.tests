import test_tabs { BrowserTab, TestColor, css, wait }
import ./playing { start_ride }

with test_tabs

// How far down the canvas a color first shows in a column, if it does.
fn find_down(tab: BrowserTab, x: F64, color: TestColor) -> Int? {
  for y in 150..350 by 2 {
    if tab.color_at(css("canvas"), x, F64(y)) == color { return y }
  }

  none
}

test "steering down carries the red mailbag down the canvas" {
  set_time_limit(1m)
  red = TestColor { r: 0xc6, g: 0x2f, b: 0x22, a: 255 }
  tab = start_ride()
  wait(2s)
  before = find_down(tab, 86.0, red) else panic("there's no mailbag")
  tab.key_down("down")
  wait(2s)

  // It's 4 m to the near edge, and a meter across is about 14 pixels.
  expect find_down(tab, 86.0, red) is some(after) and 40 <= after - before <= 65
}

test "the fresh horse's lamps stay on the canvas when it's far ahead" {
  set_time_limit(1m)
  blue = TestColor { r: 0x1d, g: 0x6f, b: 0xa5, a: 255 }
  tab = start_ride()
  wait(1s)
  expect find_down(tab, 360.0, blue) is none
  wait(15s)
  expect find_down(tab, 360.0, blue) is not none
}

test "each lamp is lit just when its gauge is green" {
  set_time_limit(1m)
  (lit, dark) = (
    TestColor { r: 0x9d, g: 0xff, b: 0x8f, a: 255 },
    TestColor { r: 0x10, g: 0x34, b: 0x4d, a: 255 },
  )
  tab = start_ride()
  wait(16s)

  // The fresh horse is far ahead, so the lamps are at the right edge and the first one is dark.
  top = find_down(tab, 330.0, dark) else panic("there are no lamps")
  expect tab.count(css(".speed.met")) == 1
  for index, gauge in ["distance", "speed", "stride"] {
    lamp = tab.color_at(css("canvas"), 330.0 + 20.0 * F64(index), F64(top + 5))
    expect lamp == (if tab.count(css(".{gauge}.met")) == 1 { lit } else { dark })
  }
}
