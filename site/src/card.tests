import test_tabs { css, role, wait }
import ./playing { ride_to_town, start_ride, start_try, wait_for_card }
import ./riders { follow_hints }

with test_tabs

test "a change and then a miss at the fifth station make 1 of 2, and nothing is saved" {
  set_time_limit(5m)
  tab = start_try("Plum Creek")
  follow_hints(tab)
  time = tab.texts(role(:timer))[0]
  tab.press("space")

  // The leap plays out, with the clock stopped.
  wait(400ms)
  expect tab.count(css(".try-card")) == 0 and tab.texts(role(:timer)) == [time]
  wait(200ms)
  expect tab.texts(css(".try-card :is(h2, .total, .names)"))
    == ["Made 1 of 1", time, "Dolly to Vesper at {time}"]
  expect tab.texts(css(".try-card footer > button")) == ["Done", "Again"]
  expect tab.texts(css(".scale-bar")) == ["5 m"] and tab.count(css(".work-on")) == 0
  expect tab.count(css(".route-map .changed")) == 1

  shown = tab.screen()
  tab.press("space")
  tab.set_frame_rate(5)
  wait(1m)
  expect tab.screen() == shown and tab.stored_keys(:local) == []

  tab.press("enter")
  wait(2s)
  tab.press("escape")
  tab.click("Start over")
  wait_for_card(tab)
  expect tab.texts(css(".try-card :is(h2, h3 em)")) == ["Made 1 of 2", "Missed"]
  tab.press("escape")
  expect tab.value("Route") == "7" and tab.stored_keys(:local) == []
  tab.click("Logbook")
  expect tab.is_visible("No mail delivered yet.")
}

test "a false step is on the card, and Enter presses the button that's been tabbed to" {
  set_time_limit(3m)
  tab = start_try("Lone Elm")
  wait(6s)
  tab.press("space")
  follow_hints(tab)
  tab.press("space")
  wait_for_card(tab)
  expect tab.texts(css(".tally div"))[0] == "False steps 1"

  tab.press_in("Next station", "enter")
  expect tab.texts(css(".horse b")) == ["Ginger", "Tansy"]
  expect tab.attribute(css(".mount .level"), "aria-valuenow") == "50"
  follow_hints(tab)
  tab.press("space")

  // A change that's been made counts, even if its leap is cut short.
  tab.press("escape")
  tab.click("Start over")
  follow_hints(tab)
  tab.press("space")
  wait_for_card(tab)
  expect tab.texts(css(".try-card h2")) == ["Made 2 of 2"]
  expect tab.texts(css(".tally div"))[0] == "False steps 0"
  tab.press_in("Done", "enter")
  expect tab.is_visible("Take the mail")
}

test "a try from the slip starts as the ride stood, and Done goes back to the same slip" {
  set_time_limit(5m)
  tab = start_ride("/?route=7")
  tab.set_frame_rate(5)
  ride_to_town(tab)
  tab.key_up("right")
  (slip, saved) = (tab.screen(), tab.stored(:local, "records"))
  expect tab.texts(css(".change button")) == List.filled(5, "Practice this")

  tab.click(css(".change:nth-child(3) button"))
  expect tab.has_text(css(".horse.mount p"), "Quill 36 km/h")
  expect tab.attribute(css(".mount .level"), "aria-valuenow") == "0"
  expect tab.texts(role(:timer)) == ["0:00.0"] and tab.count(css(".route-map .missed")) == 0
  tab.key_down("right")
  wait_for_card(tab)
  expect tab.texts(css(".try-card :is(h2, .total, h3 em, .work-on)"))
    == ["Made 0 of 1", "0:37.6", "Missed", "Work on: Distance"]
  expect tab.texts(css(".tally div")) == [
    "False steps 0",
    "Stumbles 3",
    "Distance green 1.4 s",
    "Speed green 20.8 s",
    "Stride green 10.1 s",
    "All three green 0.0 s",
  ]
  expect tab.count(css(".route-map .missed")) == 1
  tab.key_up("right")

  // Enter is still "Again" after a click on a tempo.
  card = tab.texts(css(".try-card"))[0]
  tab.click("Half speed")
  tab.press("enter")
  tab.key_down("right")
  wait(70s)
  expect tab.count(css(".try-card")) == 0
  wait_for_card(tab)
  expect tab.texts(css(".try-card")) == [card.replace("Made 0 of 1", "Made 0 of 2")]
  tab.key_up("right")

  // Escape is still down when the slip comes back.
  tab.key_down("escape")
  tab.key_repeat("escape")
  tab.key_up("escape")
  expect tab.screen() == slip

  tab.click(css(".change:nth-child(1) button"))
  tab.press("escape")
  tab.click("Give up")
  expect tab.screen() == slip
  expect tab.stored_keys(:local) == ["records"] and tab.stored(:local, "records") == saved

  // Half speed is still chosen, and the old slip is forgotten.
  tab.click("Ride it again")
  wait(10s)
  expect tab.texts(css(".clock > *")) == ["0:10.0", "Due at 2:35.0"]
  tab.press("escape")
  tab.click("Give up")
  expect tab.is_visible("Take the mail")
}
