import test_tabs { BrowserTab, css, wait }
import ./playing { TempoButton, open_game, ride_to_town, start_ride, tempo_buttons, wait_for_card }
import ./riders { aids_named_in, hold }
import ./rules/horse { Aids }
import ./words

with test_tabs

fn chosen_tempo(tab: BrowserTab) -> List<Text> { tab.texts(css(".tempo [aria-pressed=true]")) }

test "a try runs at the chosen tempo after its still second, and a timed ride at full speed" {
  set_time_limit(2m)
  (label, clock) = each(
    ("Full speed", "0:10.0 Practice"),
    ("Three-quarter speed", "0:07.5 Practice Three-quarter speed"),
    ("Half speed", "0:05.0 Practice Half speed"),
  )

  tab = open_game()
  tab.click("Practice")
  tab.click(label)
  tab.click(css(".stations li:first-child button"))
  wait(1s)
  expect tab.texts(css(".clock b")) == ["0:00.0"]
  wait(10s)
  expect tab.texts(css(".clock > *")).join(" ") == clock
  expect tab.has_text(css(".horse.mount p"), " 36 km/h ")

  tab.press("escape")
  tab.click("Give up")
  tab.click("Take the mail")
  wait(2s)
  expect tab.texts(css(".clock > *")) == ["0:02.0", "Due at 2:35.0"]
}

test "the tempo stays as it was chosen, until a reload" {
  tab = open_game()
  tab.click("Practice")
  expect tab.texts(css(".tempo button")) == tempo_buttons
  expect chosen_tempo(tab) == ["Full speed"]
  tab.press_in("Half speed", "enter")
  tab.click("Close")
  tab.click("Practice")
  expect chosen_tempo(tab) == ["Half speed"]
  tab.reload()
  tab.click("Practice")
  expect chosen_tempo(tab) == ["Full speed"]
}

// The first change in a dialog: its grade, its figures, and where each hoofprint is drawn.
fn first_change(tab: BrowserTab) -> List<Text> {
  var shown = tab.texts(css(".change:first-child :is(h3, dd)"))
  for horse in ["from", "to"] {
    shoes = ".change:first-child .{horse} .shoe"
    for place in 1..=tab.count(css(shoes)) {
      shown.push(tab.attribute(css("{shoes}:nth-child({place})"), "transform") else "")
    }
  }

  shown
}

test "a ride's keys on the same ticks make the same change in a try, at every tempo" {
  set_time_limit(10m)
  tab = start_ride("/?route=7")

  // The try starts 70 m along, at tick 350. From there the rider chooses a key every 15 ticks.
  wait(7s)
  var pressed = List<Aids>()
  while tab.texts(css(".hint")) != ["Step across!"] {
    expect pressed.size < 100
    pressed.push(aids_named_in(tab.texts(css(".hint"))[0]))
    hold(tab, pressed[pressed.size - 1], 300ms)
  }

  tab.press("space")
  tab.set_frame_rate(5)
  ride_to_town(tab)
  tab.key_up("right")
  in_ride = first_change(tab)
  expect in_ride.size > 16

  tab.set_frame_rate(10)
  wait(1s)
  tab.click(css(".change:first-child button"))
  for tempo in TempoButton.all {
    if tempo != :full {
      tab.click(tempo.label)
      tab.click("Again")
    }

    wait(1s)
    for aids in pressed { hold(tab, aids, 300ms * 4 / tempo.quarters) }
    tab.press("space")
    wait_for_card(tab)
    expect first_change(tab) == in_ride
    expect tab.texts(css(".names")) == ["Quill to Ginger at {words.clock(15 * pressed.size)}"]
  }

  // The next try starts from the same ride, which had been urged on since the change.
  tab.click("Next station")
  expect tab.texts(css(".horse b")) == ["Ginger", "Tansy"]
  expect not tab.has_text(css(".horse.mount p"), " 36 km/h ")
  expect tab.count(css(".route-map .changed")) == 0
}
