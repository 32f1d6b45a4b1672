import test_tabs { BrowserTab, css }
import ./playing { open_game, screens, start_ride }
import ./rules/route { Route }

with test_tabs

fn horses_on(seed: Seed) -> List<Text> {
  route = Route(seed)
  [route.first_horse.name, route.stations[0].horse.name]
}

test "a typed route is the one that's ridden, and a link to it gives the same horses" {
  tab = open_game()
  tab.type("Route", "42")
  tab.press("enter")
  expect tab.address() == "/?route=42" and tab.texts(css(".horse b")) == horses_on(42)
  expect start_ride("/?route=42").texts(css(".horse b")) == horses_on(42)
  expect horses_on(42) != horses_on(1860)
}

test "a route that doesn't exist can't be ridden" {
  tab = open_game("/?route=99999")
  expect tab.value("Route") == "1860"
  for typed in ["", "0", "west"] {
    tab.type("Route", typed)
    expect tab.is_disabled("Take the mail")
  }

  tab.click("Pick a route at random")
  expect tab.is_enabled("Take the mail") and tab.value("Route") != "1860"
}

test "the logbook lists the best times, quickest first, and each leads to its route" {
  tab = open_game()
  tab.click("Logbook")
  expect tab.is_visible("No mail delivered yet.")
  saved = `{"best":[{"route":7,"ticks":9000,"changes":3},{"route":42,"ticks":7505,"changes":5}]}`
  tab.store(:local, "records", saved)
  expect tab.texts(css("tbody tr")) == ["Route 42 2:30.1 5", "Route 7 3:00.0 3"]
  last_cell = tab.bounding_box(css("td", text: "5"))
  expect last_cell.x + last_cell.width < 360.0
  tab.click("Route 7")
  expect tab.texts(css(".horse b")) == horses_on(7)
}

test "the briefing starts on the screen, on a small phone that's held sideways" {
  tab = open_game()
  tab.resize(568, 320)
  expect tab.bounding_box(css(".pitch")).x >= 0.0
}

fn expect_to_fit_every_screen(tab: BrowserTab, parts: Str) {
  for (width, height) in screens {
    tab.resize(width, height)
    for box in tab.bounding_boxes(css(parts)) {
      expect 0.0 <= box.x and box.x + box.width <= F64(width)
    }
  }
}

test "nothing on the title, the ride or the pause runs off the side of any screen" {
  set_time_limit(2m)
  tab = open_game()
  expect_to_fit_every_screen(tab, "h1, .pitch, .how li > *, button, input")
  tab.click("Take the mail")
  expect_to_fit_every_screen(tab, ".clock, .hint, .horse, .gauge, button")
  tab.click("Pause")
  expect_to_fit_every_screen(tab, "dialog :is(p, li > *, button)")
}
