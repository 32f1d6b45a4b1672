import test_tabs { BrowserTab, css, open_blank_tab, wait }
import ./playing {
  card_buttons, open_game, ride_to_town, screens, slip_buttons, start_ride, tempo_buttons,
  wait_for_card,
}
import ./riders { follow_hints }
import ./rules/route { Route }

with test_tabs

fn horses_on(seed: Seed) -> List<Text> {
  route = Route(seed)
  [route.first_horse.name, route.stations[0].horse.name]
}

test "a typed route is the one that's ridden, and a link to it gives the same horses" {
  tab = open_game()
  tab.type("Route", "42")
  tab.press("enter")
  expect tab.address() == "/?route=42" and tab.texts(css(".horse b")) == horses_on(42)
  expect start_ride("/?route=42").texts(css(".horse b")) == horses_on(42)
  expect horses_on(42) != horses_on(1860)
}

test "a route that doesn't exist can't be ridden" {
  tab = open_game("/?route=99999")
  expect tab.value("Route") == "1860"
  for typed in ["", "0", "west"] {
    tab.type("Route", typed)
    expect tab.is_disabled("Take the mail")
  }

  tab.click("Pick a route at random")
  expect tab.is_enabled("Take the mail") and tab.value("Route") != "1860"
}

test "the briefing starts on the screen, on a small phone that's held sideways" {
  tab = open_game()
  tab.resize(568, 320)
  expect tab.bounding_box(css(".pitch")).x >= 0.0
}

fn expect_to_fit_every_screen(tab: BrowserTab, parts: Str) {
  for (width, height) in screens {
    tab.resize(width, height)
    for box in tab.bounding_boxes(css(parts)) {
      expect 0.0 <= box.x and box.x + box.width <= F64(width)
    }
  }
}

test "nothing on the title, the ride or the pause runs off the side of any screen" {
  set_time_limit(2m)
  tab = open_game()
  expect_to_fit_every_screen(tab, "h1, .pitch, .how li > *, button, input")
  tab.click("Take the mail")
  expect_to_fit_every_screen(tab, ".clock, .hint, .horse, .gauge, button")
  tab.click("Pause")
  expect_to_fit_every_screen(tab, "dialog :is(p, li > *, button)")
}

// A finger can't land on a button that's covered or out of reach. This one is taken away unlifted,
// so that the same screen can be tried at every size.
fn expect_buttons_within_reach(tab: BrowserTab, screen: Str, buttons: [Text]) {
  expect tab.count(css("{screen} button:not(.toast *)")) == buttons.size
  for (width, height) in screens {
    tab.resize(width, height)
    expect not tab.overflows_horizontally(css("html, .game, {screen}"))
    for button in buttons {
      tab.finger_down(button, 20.0, 20.0)
      tab.cancel_touch()
      box = tab.bounding_box(button)
      expect 0.0 <= box.x and box.x + box.width <= F64(width) and box.height >= 40.0
      expect -20.0 < box.y and box.y + 20.0 < F64(height)
    }
  }

  tab.resize(320, 568)
}

test "a finger can reach every button of the title, the list, the card and the slip, on any screen" {
  set_time_limit(10m)
  tab = open_blank_tab()
  tab.add_touch_screen()
  tab.visit("/?route=7")
  tab.set_frame_rate(5)
  wait(400ms)
  expect_buttons_within_reach(tab, ".briefing", [
    "Take the mail",
    "Practice",
    "Pick a route at random",
    "Logbook",
  ])

  tab.tap("Practice")
  stations = List.filled_by(5, at => css(".stations li:nth-child({at + 1}) button"))
  expect_buttons_within_reach(tab, ".stations", tempo_buttons + stations + ["Close"])

  tab.tap(stations[0])
  follow_hints(tab)
  tab.tap("Step across")
  wait_for_card(tab)
  expect_buttons_within_reach(tab, ".try-card", card_buttons)

  tab.tap("Done")
  tab.tap("Take the mail")
  follow_hints(tab)
  tab.tap("Step across")
  ride_to_town(tab)
  expect_buttons_within_reach(tab, ".slip", slip_buttons())
  tab.tap(slip_buttons()[4])
  expect tab.texts(css(".clock > *")) == ["0:00.0", "Practice"]
}
