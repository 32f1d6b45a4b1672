import test_tabs { BoundingBox, BrowserTab, TestColor, css, role, wait }
import ./paint/camera { Camera }
import ./playing { open_game, screens, start_ride }
import ./rules/horse { Aids }
import ./rules/ride { Ride }
import ./rules/route { Route }
import ./rules/samples { fresh_horse }
import ./stills { resting_camera }

with test_tabs

// How far down the canvas a color first shows in a column, if it does.
fn find_down(tab: BrowserTab, x: F64, color: TestColor) -> Int? {
  for y in 150..350 by 2 {
    if tab.color_at(css("canvas"), x, F64(y)) == color { return y }
  }

  none
}

test "steering down carries the red mailbag down the canvas" {
  set_time_limit(1m)
  red = TestColor { r: 0xc6, g: 0x2f, b: 0x22, a: 255 }
  tab = start_ride()
  wait(2s)
  before = find_down(tab, 86.0, red) else panic("there's no mailbag")
  tab.key_down("down")
  wait(2s)

  // It's 4 m to the near edge, and a meter across is about 14 pixels.
  expect find_down(tab, 86.0, red) is some(after) and 40 <= after - before <= 65
}

test "the fresh horse's lamps stay on the canvas when it's far ahead" {
  set_time_limit(1m)
  blue = TestColor { r: 0x1d, g: 0x6f, b: 0xa5, a: 255 }
  tab = start_ride()
  wait(1s)
  expect find_down(tab, 360.0, blue) is none
  wait(15s)
  expect find_down(tab, 360.0, blue) is not none
}

test "each lamp is lit just when its gauge is green" {
  set_time_limit(1m)
  (lit, dark) = (
    TestColor { r: 0x9d, g: 0xff, b: 0x8f, a: 255 },
    TestColor { r: 0x10, g: 0x34, b: 0x4d, a: 255 },
  )
  tab = start_ride()
  wait(16s)

  // The fresh horse is far ahead, so the lamps are at the right edge and the first one is dark.
  top = find_down(tab, 330.0, dark) else panic("there are no lamps")
  expect tab.count(css(".speed.met")) == 1
  for index, gauge in ["distance", "speed", "stride"] {
    lamp = tab.color_at(css("canvas"), 330.0 + 20.0 * F64(index), F64(top + 5))
    expect lamp == (if tab.count(css(".{gauge}.met")) == 1 { lit } else { dark })
  }
}

// Where the lamps are on the canvas, going by the blue between the first two of them.
fn find_lamps(tab: BrowserTab, x: F64) -> BoundingBox {
  blue = TestColor { r: 0x1d, g: 0x6f, b: 0xa5, a: 255 }
  for y in 0..500 by 16 {
    if tab.color_at(css("canvas"), x - 10.0, F64(y)) != blue { continue }
    var top = F64(y)
    while top > 0.0 and tab.color_at(css("canvas"), x - 10.0, top - 1.0) == blue { top -= 1.0 }
    return BoundingBox { x: x - 32.0, y: top - 1.0, width: 64.0, height: 32.0 }
  }

  panic("there are no lamps")
}

// Pauses and resumes, so that the camera comes to rest and the hint shows.
fn expect_lamps_in_the_clear(tab: BrowserTab, twin: Ride) {
  fresh = fresh_horse(twin)
  tab.press("escape")
  wait(4s)
  for (width, height) in screens {
    tab.resize(width, height)
    wait(100ms)
    tab.press("escape")
    canvas = tab.bounding_box(css("canvas"))
    lens = resting_camera(tab, twin)
    x = lens.point(camera.meters(fresh.along), camera.meters(fresh.across)).0
    lamps = find_lamps(tab, x.clamp(40.0, canvas.width - 40.0))

    // They're clear of the map and the hint wherever along the trail the fresh horse may be.
    row = BoundingBox { ..lamps, x: 0.0, width: canvas.width }
    covers = tab.bounding_boxes(css(".hint, .route-map, .route-map > *"))
    expect covers.size == 9 and covers.filter(box => box.overlaps(row)) == []
    expect not tab.bounding_box(css(".hint")).overlaps(tab.bounding_box(css(".clock")))
    tab.press("escape")
  }
}

test "neither the hint nor the map covers the lamps, on any screen, even at the trail's far edge" {
  set_time_limit(5m)
  steer = each(0, -1)
  tab = start_ride("/?route=7")
  tab.key_down("right")
  if steer < 0 { tab.key_down("up") }
  wait(9200ms)
  var twin = Ride(Route(7))
  for _ in 0..460 { twin.tick(Aids { pace: 1, steer }) }
  expect_lamps_in_the_clear(tab, twin)
}

test "the game keeps time at five frames a second, and slows down below that" {
  (rate, time) = each((5, "0:05.0"), (4, "0:04.0"), (2, "0:02.0"))
  tab = open_game()
  tab.set_frame_rate(rate)

  // A wait ends with a frame of its own. From a whole second, that's one that was due anyway.
  wait(700ms)
  tab.click("Take the mail")
  wait(5s)
  expect tab.texts(role(:timer)) == [time]
}
