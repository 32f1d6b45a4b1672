import test_tabs { css, role, wait }
import ./playing { open_game, start_try }

with test_tabs

test "the list has the stations of the route in the box, with their horses and limits" {
  tab = open_game()
  for typed in ["", "0", "west"] {
    tab.type("Route", typed)
    expect tab.is_disabled("Practice")
  }

  tab.type("Route", "7")
  tab.click("Practice")
  expect tab.texts(css(".stations li")) == [
    "Lone Elm Ginger, steady Limits: 2.2 m, 4.0 km/h, 14%",
    "Cold Spring Tansy, watchful Limits: 2.0 m, 3.5 km/h, 12%",
    "Mud Wells Wren, watchful Limits: 2.0 m, 3.5 km/h, 12%",
    "Willow Ford Dolly, shy Limits: 1.8 m, 3.0 km/h, 10%",
    "Plum Creek Vesper, skittish Limits: 1.6 m, 2.5 km/h, 8%",
  ]

  tab.press("escape")
  expect tab.count(css(".stations")) == 0 and tab.value("Route") == "7"
}

test "a try at Plum Creek starts on Dolly, and stands still for a second" {
  tab = start_try("Plum Creek")
  expect tab.has_text(css(".horse.mount p"), "Dolly 36 km/h")
  expect tab.attribute(css(".mount .level"), "aria-valuenow") == "50"
  expect tab.texts(css(".limit")) == ["limit 1.6 m", "limit 2.5 km/h", "limit 8%"]
  expect tab.texts(css(".hint")) == ["Plum Creek in 60 m: urge on"]
  expect tab.count(css(".route-map i")) == 5
  expect tab.count(css(".route-map :is(.changed, .missed)")) == 0
  wait(1s)
  expect tab.texts(css(".clock > *")) == ["0:00.0", "Practice"]
  wait(100ms)
  expect tab.texts(role(:timer)) == ["0:00.1"]
}

test "a paused try can be started over, or given up for the title" {
  tab = start_try("Mud Wells")
  wait(3s)
  tab.press("escape")
  tab.click("Start over")
  wait(1s)
  expect tab.texts(css(".clock > *")) == ["0:00.0", "Practice"]
  expect tab.texts(css(".horse b")) == ["Tansy", "Wren"]
  tab.press("escape")
  tab.click("Give up")
  expect tab.value("Route") == "7"

  // Nothing is left of the try, or of its still second.
  tab.click("Practice")
  tab.click(css(".stations b", text: "Lone Elm"))
  tab.press("escape")
  tab.click("Give up")
  tab.click("Take the mail")
  wait(1s)
  expect tab.texts(css(".clock > *")) == ["0:01.0", "Due at 2:35.0"]
}
