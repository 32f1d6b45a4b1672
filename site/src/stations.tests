import test_tabs { css, role, wait }
import ./playing { is_held, open_game, start_try }

with test_tabs

test "the list has the stations of the route in the box, with their horses and limits" {
  tab = open_game()
  for typed in ["", "0", "west"] {
    tab.type("Route", typed)
    expect tab.is_disabled("Practice")
  }

  tab.type("Route", "7")
  tab.click("Practice")
  expect tab.texts(css(".stations li")) == [
    "Lone Elm Ginger, steady Limits: 2.2 m, 4.0 km/h, 14%",
    "Cold Spring Tansy, watchful Limits: 2.0 m, 3.5 km/h, 12%",
    "Mud Wells Wren, watchful Limits: 2.0 m, 3.5 km/h, 12%",
    "Willow Ford Dolly, shy Limits: 1.8 m, 3.0 km/h, 10%",
    "Plum Creek Vesper, skittish Limits: 1.6 m, 2.5 km/h, 8%",
  ]

  tab.press("escape")
  expect tab.count(css(".stations")) == 0 and tab.value("Route") == "7"
}

test "a try at Plum Creek starts on Dolly, and stands still for a second" {
  tab = start_try("Plum Creek")
  expect tab.has_text(css(".horse.mount p"), "Dolly 36 km/h")
  expect tab.attribute(css(".mount .level"), "aria-valuenow") == "50"
  expect tab.texts(css(".limit")) == ["limit 1.6 m", "limit 2.5 km/h", "limit 8%"]
  expect tab.texts(css(".hint")) == ["Plum Creek in 60 m: urge on"]
  expect tab.count(css(".route-map i")) == 5
  expect tab.count(css(".route-map :is(.changed, .missed)")) == 0
  wait(1s)
  expect tab.texts(css(".clock > *")) == ["0:00.0", "Practice"]
  wait(100ms)
  expect tab.texts(role(:timer)) == ["0:00.1"]
}

test "a paused try can be started over, or given up for the title" {
  tab = start_try("Mud Wells")
  wait(3s)
  tab.press("escape")
  tab.click("Start over")
  wait(1s)
  expect tab.texts(css(".clock > *")) == ["0:00.0", "Practice"]
  expect tab.texts(css(".horse b")) == ["Tansy", "Wren"]
  tab.press("escape")
  tab.click("Give up")
  expect tab.value("Route") == "7"

  // Nothing is left of the try, or of its still second.
  tab.click("Practice")
  tab.click(css(".stations b", text: "Lone Elm"))
  tab.press("escape")
  tab.click("Give up")
  tab.click("Take the mail")
  wait(1s)
  expect tab.texts(css(".clock > *")) == ["0:01.0", "Due at 2:35.0"]
}

test "keys count from a try's first tick, whether they went down in its still second or before" {
  tab = open_game()
  tab.click("Practice")
  tab.key_down("right")
  tab.key_down("a")
  tab.key_down("up")
  tab.key_up("up")
  tab.click(css(".stations li:first-child button"))
  tab.key_down("down")
  wait(1s)
  expect ["Urge", "Lengthen", "Steer up", "Steer down"].map(control => is_held(tab, control))
    == [true, true, false, true]
  expect tab.has_text(css(".horse.mount p"), " 36 km/h ")

  // Each tick of urging adds 0.18 km/h.
  wait(1s)
  expect tab.has_text(css(".horse.mount p"), " 45 km/h ")

  // Once the try is moving, a pause lets go of the keys, as it does in a ride.
  tab.press("escape")
  tab.key_up("a")
  tab.click("Ride on")
  expect not is_held(tab, "Urge")
  tab.press("escape")
  tab.key_up("down")
  tab.click("Start over")
  expect ["Urge", "Lengthen", "Steer down"].map(control => is_held(tab, control))
    == [true, false, false]

  // A key may be let go unheard while the tab is hidden, and the still second waits.
  tab.hide()
  tab.show()
  wait(2s)
  tab.click("Ride on")
  wait(1s)
  expect not is_held(tab, "Urge") and tab.texts(role(:timer)) == ["0:00.0"]
}
