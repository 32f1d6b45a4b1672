import random
import test_tabs { BoundingBox, BrowserTab, becomes_true, css, role, wait }
import ./paint/camera { Camera, trail_meters }
import ./playing {
  messages, open_game, ride_to_town, screens, start_ride, start_try, wait_for_card,
}
import ./riders { as_hinted, follow_hints }
import ./shadow { Shadowed }

with test_tabs

test "a second false step's message replaces the first's, and has its own three seconds" {
  set_time_limit(2m)
  tab = start_ride("/?route=7")
  tab.key_down("right")
  wait(9s)
  tab.press("space")
  wait(1500ms)
  expect tab.texts(css(".reading")) == ["5.5 m", "8.8 km/h", "45%"]
  tab.press("space")
  second: List<Text> = ["Not yet: 5.5 m apart, 8.8 km/h off the pace, 45% out of step."]
  wait(300ms)
  expect messages(tab) == second
  wait(2400ms)
  expect messages(tab) == second and tab.texts(role(:timer)) == ["0:13.2"]
  wait(600ms)
  expect messages(tab) == []
}

test "a good change soon after a false step doesn't read Not yet" {
  set_time_limit(3m)
  var go = Shadowed.try_at("Red Butte", route: 20)
  tab = go.tab
  go.ride_until(as_hinted, twin => twin.ticks == 566)
  expect go.step_across() == :false_step and messages(tab) == ["Not yet: 16% out of step."]
  go.ride_until(as_hinted, twin => twin.ticks == 662)
  expect go.step_across() == :crossed
  for _ in 0..5 {
    expect messages(tab) == ["Narrow change! Ember has the mail."]
    wait(100ms)
  }
}

// This rider is never near the fresh horse. With storage full, M always brings the same words.
test "whatever messages come, and however soon, just the newest shows, for three seconds" {
  set_time_limit(3m)
  var rng = random.new(each(1, 2))
  tab = start_ride()
  tab.set_storage_full(true)
  wait(13s)
  var newest = "", now = 0s, shown_until = 0s, locked_until = 0s
  while now < 25s {
    match rng.below(4) {
      0 => {
        tab.press("m")
        (newest, shown_until) = ("The sound setting couldn't be saved.", now + 3s)
      }
      1 if now >= locked_until => {
        newest = "Not yet: {tab.texts(css(".reading"))[0]} apart"
        (shown_until, locked_until) = (now + 3s, now + 1s)
        tab.press("space")
      }
      else => {
        time = 100ms * rng.between(1, 20)
        wait(time)
        now += time
      }
    }

    shown = messages(tab)
    expect if now < shown_until {
      shown is [only] and only.starts_with(newest)
    } else {
      shown == []
    }
  }
}

test "a new ride doesn't say who had the mail in the last ride, or in the last try" {
  set_time_limit(3m)
  is_try = each(false, true)
  tab = if is_try { start_try("Plum Creek") } else { start_ride("/?route=7") }
  follow_hints(tab)
  tab.press("space")
  expect tab.has_text(css(".toast"), "has the mail.")
  if is_try {
    wait(600ms)
    tab.click("Done")
    tab.click("Take the mail")
  } else {
    tab.press("escape")
    tab.click("Start over")
  }

  wait(500ms)
  expect tab.texts(role(:timer)) == ["0:00.5"] and messages(tab) == []
}

// With storage full, M brings a message on any screen, though it shows only during a ride.
fn expect_to_start_with_no_message(tab: BrowserTab, button: Str) {
  tab.set_storage_full(true)
  tab.press("m")
  tab.set_storage_full(false)
  expect tab.count(css(".toast")) == 1
  tab.click(button)
  expect tab.texts(role(:timer)) == ["0:00.0"] and tab.count(css(".toast")) == 0
}

test "every way into a ride or a try starts it with no message" {
  set_time_limit(10m)
  tab = open_game("/?route=7")
  tab.set_frame_rate(5)
  tab.click("Practice")
  expect_to_start_with_no_message(tab, css(".stations li:first-child button"))
  for button in ["Again", "Next station"] {
    follow_hints(tab)
    tab.press("space")
    wait_for_card(tab)
    expect_to_start_with_no_message(tab, button)
  }

  tab.press("escape")
  expect_to_start_with_no_message(tab, "Start over")
  tab.press("escape")
  tab.click("Give up")
  expect_to_start_with_no_message(tab, "Take the mail")
  tab.press("escape")
  expect_to_start_with_no_message(tab, "Start over")
  ride_to_town(tab)
  tab.key_up("right")
  expect_to_start_with_no_message(tab, css(".change:first-child button"))
  tab.press("escape")
  tab.click("Give up")
  expect_to_start_with_no_message(tab, "Ride it again")
  ride_to_town(tab)
  expect_to_start_with_no_message(tab, "New route")
  tab.press("escape")
  tab.click("Give up")
  tab.click("Logbook")
  expect_to_start_with_no_message(tab, "Route 7")
}

test "a try has a ride's messages, and the last try's don't carry over" {
  set_time_limit(3m)
  tab = start_try("Lone Elm")
  follow_hints(tab)
  tab.press("space")
  expect tab.is_visible(css(".toast")) and tab.has_text(css(".toast"), "Ginger has the mail.")
  wait(600ms)
  expect not tab.is_visible(css(".toast"))
  tab.click("Again")
  expect not tab.is_visible(css(".toast"))
  wait(6s)
  tab.press("space")
  expect tab.is_visible(css(".toast")) and tab.has_text(css(".toast"), "Not yet")
}

fn step_while_racing_past() -> BrowserTab {
  tab = start_ride("/?route=7")
  tab.key_down("right")
  wait(9s)
  tab.press("space")
  tab.key_up("right")
  expect messages(tab) == ["Not yet: 3.9 m apart, 20.9 km/h off the pace, 28% out of step."]
  tab
}

// All of the canvas that a horse or the lamps can be in, down to a shadow at the trail's near edge.
fn riding_room(tab: BrowserTab) -> BoundingBox {
  canvas = tab.bounding_box(css("canvas"))
  lens = Camera { width: canvas.width, height: canvas.height, closeness: 1.0 }
  BoundingBox { ..canvas, height: lens.y(trail_meters) + 0.16 * lens.scale(trail_meters) }
}

fn expect_message_to_cover_nothing(tab: BrowserTab, words: Str) {
  parts = ".clock, .route-map, .route-map > *, button:not(.toast *), .hint, .gauge, .horse"
  for (width, height) in screens[..] + [(1280, 760)] {
    tab.resize(width, height)
    expect tab.has_text(css(".toast"), words)
    for box in tab.bounding_boxes(css(".toast, .toast span")) {
      expect 0.0 <= box.x and box.x + box.width <= F64(width)
      expect 0.0 <= box.y and box.y + box.height <= F64(height)
      expect (tab.bounding_boxes(css(parts)) + [riding_room(tab)]).filter(it => it.overlaps(box))
        == []
    }
  }
}

test "a failed step's message covers nothing, on any screen" {
  set_time_limit(2m)
  expect_message_to_cover_nothing(step_while_racing_past(), "Not yet")
}

test "a good change's message covers nothing, on any screen" {
  set_time_limit(2m)
  tab = start_ride("/?route=7")
  follow_hints(tab)
  tab.press("space")
  expect_message_to_cover_nothing(tab, "has the mail")
}

test "the message that a horse has turned for home covers nothing, on any screen" {
  set_time_limit(2m)
  tab = start_ride("/?route=7")
  tab.key_down("right")
  wait(30s)
  expect becomes_true(30s, () => tab.count(css(".route-map .missed")) == 1)
  expect_message_to_cover_nothing(tab, "has turned for home")
}

test "the message that the sound's setting wasn't saved covers nothing, on any screen" {
  set_time_limit(2m)
  tab = start_ride()

  // The hint is at its largest when it says to step.
  follow_hints(tab)
  tab.set_storage_full(true)
  tab.press("m")
  expect tab.count(css(".toast")) == 1
  expect_message_to_cover_nothing(tab, "couldn't be saved")
  expect tab.screen().split_text("couldn't be saved").list().size == 2
}

test "a message doesn't stay over the Paused dialog, or over the title" {
  set_time_limit(2m)
  tab = step_while_racing_past()
  expect tab.is_visible(css(".toast"))
  tab.press("escape")
  expect not tab.is_visible(css(".toast"))
  tab.click("Give up")
  expect not tab.is_visible(css(".toast"))
}
