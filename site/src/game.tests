import test_tabs { BoundingBox, BrowserTab, becomes_true, css, wait }
import ./paint/camera { Camera, trail_meters }
import ./playing { messages, open_game, ride_to_town, screens, start_ride }
import ./riders { follow_hints }

with test_tabs

fn step_while_racing_past() -> BrowserTab {
  tab = start_ride("/?route=7")
  tab.key_down("right")
  wait(9s)
  tab.press("space")
  tab.key_up("right")
  expect messages(tab) == ["Not yet: 3.9 m apart, 20.9 km/h off the pace, 28% out of step."]
  tab
}

test "on a phone, a failed step's message leaves the clock in sight" {
  set_time_limit(2m)
  tab = step_while_racing_past()
  tab.resize(390, 844)
  expect not tab.bounding_box(css(".toast")).overlaps(tab.bounding_box(css(".clock")))
}

// All of the canvas that a horse or the lamps can be in, down to a shadow at the trail's near edge.
fn riding_room(tab: BrowserTab) -> BoundingBox {
  canvas = tab.bounding_box(css("canvas"))
  lens = Camera { width: canvas.width, height: canvas.height, closeness: 1.0 }
  BoundingBox { ..canvas, height: lens.y(trail_meters) + 0.16 * lens.scale(trail_meters) }
}

fn expect_message_to_cover_nothing(tab: BrowserTab, words: Str) {
  parts = ".clock, .route-map, .route-map > *, button:not(.toast *), .hint, .gauge, .horse"
  for (width, height) in screens[..] + [(1280, 760)] {
    tab.resize(width, height)
    expect tab.has_text(css(".toast"), words)
    for box in tab.bounding_boxes(css(".toast, .toast span")) {
      expect 0.0 <= box.x and box.x + box.width <= F64(width)
      expect 0.0 <= box.y and box.y + box.height <= F64(height)
      expect (tab.bounding_boxes(css(parts)) + [riding_room(tab)]).filter(it => it.overlaps(box))
        == []
    }
  }
}

test "a failed step's message covers nothing, on any screen" {
  set_time_limit(2m)
  expect_message_to_cover_nothing(step_while_racing_past(), "Not yet")
}

test "a good change's message covers nothing, on any screen" {
  set_time_limit(2m)
  tab = start_ride("/?route=7")
  follow_hints(tab)
  tab.press("space")
  expect_message_to_cover_nothing(tab, "has the mail")
}

test "the message that a horse has turned for home covers nothing, on any screen" {
  set_time_limit(2m)
  tab = start_ride("/?route=7")
  tab.key_down("right")
  wait(30s)
  expect becomes_true(30s, () => tab.count(css(".route-map .missed")) == 1)
  expect_message_to_cover_nothing(tab, "has turned for home")
}

test "the message that the sound's setting wasn't saved covers nothing, on any screen" {
  set_time_limit(2m)
  tab = start_ride()

  // The hint is at its largest when it says to step.
  follow_hints(tab)
  tab.set_storage_full(true)
  tab.press("m")
  expect tab.count(css(".toast")) == 1
  expect_message_to_cover_nothing(tab, "couldn't be saved")
  expect tab.screen().split_text("couldn't be saved").list().size == 2
}

test "a message doesn't stay over the Paused dialog, or over the title" {
  set_time_limit(2m)
  tab = step_while_racing_past()
  expect tab.is_visible(css(".toast"))
  tab.press("escape")
  expect not tab.is_visible(css(".toast"))
  tab.click("Give up")
  expect not tab.is_visible(css(".toast"))
}

test "giving up a try goes back to the slip or to the title, whichever that try came from" {
  set_time_limit(4m)
  tab = start_ride("/?route=7")
  tab.set_frame_rate(5)
  ride_to_town(tab)
  tab.key_up("right")
  tab.click(css(".change button[aria-description='Cold Spring']"))
  tab.press("escape")
  tab.click("Give up")
  expect tab.texts(css(".slip .total")) == ["3:12.4"]

  tab.click("Close")
  tab.click("Practice")
  tab.click(css(".stations b", text: "Cold Spring"))
  expect tab.has_text(css(".horse.mount p"), "Ginger 36 km/h")
  expect tab.attribute(css(".mount .level"), "aria-valuenow") == "50"
  tab.press("escape")
  tab.click("Give up")
  expect tab.is_visible("Take the mail") and tab.count(css(".slip")) == 0
}

// That ride takes 143 s.
test "the ride behind the title brings no slip, and saves nothing" {
  set_time_limit(3m)
  tab = open_game("/?route=7")
  tab.set_frame_rate(5)
  wait(200s)
  expect tab.count(css(".slip")) == 0 and tab.value("Route") == "7"
  expect tab.stored_keys(:local) == []
  tab.click("Logbook")
  expect tab.is_visible("No mail delivered yet.")
}
