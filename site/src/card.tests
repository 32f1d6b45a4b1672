import test_tabs { css, role, wait }
import ./playing { follow_hints, start_try, wait_for_card }

with test_tabs

test "a change and then a miss at the fifth station make 1 of 2, and nothing is saved" {
  set_time_limit(5m)
  tab = start_try("Plum Creek")
  follow_hints(tab)
  time = tab.texts(role(:timer))[0]
  tab.press("space")

  // The leap plays out, with the clock stopped.
  wait(400ms)
  expect tab.count(css(".try-card")) == 0 and tab.texts(role(:timer)) == [time]
  wait(200ms)
  expect tab.texts(css(".try-card :is(h2, .total, .names)"))
    == ["Made 1 of 1", time, "Dolly to Vesper at {time}"]
  expect tab.texts(css(".try-card footer > button")) == ["Done", "Again"]
  expect tab.texts(css(".scale-bar")) == ["5 m"] and tab.count(css(".work-on")) == 0
  expect tab.count(css(".route-map .changed")) == 1

  shown = tab.screen()
  tab.press("space")
  tab.set_frame_rate(5)
  wait(1m)
  expect tab.screen() == shown and tab.stored_keys(:local) == []

  tab.press("enter")
  wait(2s)
  tab.press("escape")
  tab.click("Start over")
  wait_for_card(tab)
  expect tab.texts(css(".try-card :is(h2, h3 em)")) == ["Made 1 of 2", "Missed"]
  tab.press("escape")
  expect tab.value("Route") == "7" and tab.stored_keys(:local) == []
  tab.click("Logbook")
  expect tab.is_visible("No mail delivered yet.")
}

test "a false step is on the card, and Enter presses the button that's been tabbed to" {
  set_time_limit(3m)
  tab = start_try("Lone Elm")
  wait(6s)
  tab.press("space")
  follow_hints(tab)
  tab.press("space")
  wait_for_card(tab)
  expect tab.texts(css(".tally div"))[0] == "False steps 1"

  tab.press_in("Next station", "enter")
  expect tab.texts(css(".horse b")) == ["Ginger", "Tansy"]
  expect tab.attribute(css(".mount .level"), "aria-valuenow") == "50"
  follow_hints(tab)
  tab.press("space")

  // A change that's been made counts, even if its leap is cut short.
  tab.press("escape")
  tab.click("Start over")
  follow_hints(tab)
  tab.press("space")
  wait_for_card(tab)
  expect tab.texts(css(".try-card h2")) == ["Made 2 of 2"]
  expect tab.texts(css(".tally div"))[0] == "False steps 0"
  tab.press_in("Done", "enter")
  expect tab.is_visible("Take the mail")
}
