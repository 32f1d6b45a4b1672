// A press that comes a moment after "Step across!", mostly at Plum Creek on route 7.
import test_tabs { css, wait }
import ./playing { TempoButton, is_held, messages, wait_for_card }
import ./riders { as_hinted }
import ./rules/coach { advised_aids }
import ./rules/horse { Aids }
import ./rules/ride { Ride }
import ./rules/route { Route }
import ./shadow { Shadowed }

with test_tabs

// Holds the keys that the hint names until it first says to step, at tick 687, and then none.
fn ride_to(edit go: Shadowed, tick: Int) {
  go.ride_until(
    twin => if twin.ticks < 687 { as_hinted(twin) } else { Aids {} },
    twin => twin.ticks == tick,
  )
}

fn press_at(edit go: Shadowed, tick: Int) {
  ride_to(edit go, tick)
  _ = go.step_across()
}

fn hint(go: Shadowed) -> Text { go.tab.texts(css(".hint"))[0] }

fn mount(go: Shadowed) -> Text { go.tab.texts(css(".horse.mount b"))[0] }

fn looks_held(go: Shadowed) -> Bool { is_held(go.tab, "Step across") }

fn read_card(go: Shadowed) -> List<Text> {
  go.tab.set_frame_rate(5)
  wait_for_card(go.tab)
  go.tab.texts(css(".try-card :is(h2, .total, h3 em, .change dd, .tally div)"))
}

test "a press on the first tick of the hint crosses at once" {
  set_time_limit(3m)
  var go = Shadowed.try_at("Plum Creek")
  ride_to(edit go, 686)
  expect hint(go) != "Step across!"
  press_at(edit go, 687)
  expect messages(go.tab) == ["Narrow change! Vesper has the mail."]
  expect read_card(go)[..7] == [
    "Made 1 of 1",
    "0:13.8",
    "Narrow",
    "1.2 m of 1.6 m",
    "2.5 km/h of 2.5 km/h",
    "8% of 8%",
    "False steps 0",
  ]
}

// The next chance is at tick 722.
fn expect_to_cross_late(edit go: Shadowed) {
  expect looks_held(go)
  ride_to(edit go, 721)
  expect looks_held(go)
  expect messages(go.tab) == [] and mount(go) == "Dolly" and hint(go) != "Hold on!"
  ride_to(edit go, 722)
  expect messages(go.tab) == ["Narrow change! Vesper has the mail."] and mount(go) == "Vesper"
  expect not looks_held(go)
  expect read_card(go) == [
    "Made 1 of 1",
    "0:14.5",
    "Narrow",
    "1.0 m of 1.6 m",
    "2.5 km/h of 2.5 km/h",
    "8% of 8%",
    "False steps 0",
    "Stumbles 0",
    "Distance green 1.5 s",
    "Speed green 3.6 s",
    "Stride green 2.9 s",
    "All three green 0.2 s",
  ]
}

test "a press that's 25 ticks late gets me across at the next chance, at every tempo" {
  set_time_limit(10m)
  var go = Shadowed.try_at("Plum Creek", tempo: each(TempoButton.all))
  ride_to(edit go, 692)
  expect hint(go) == "Step across!"
  ride_to(edit go, 693)
  expect hint(go) != "Step across!"
  expect not looks_held(go)
  press_at(edit go, 717)
  expect_to_cross_late(edit go)
}

test "a late tap on the button is forgiven too" {
  set_time_limit(3m)
  var go = Shadowed.try_at("Plum Creek")
  ride_to(edit go, 717)
  go.tab.tap("Step across")
  expect go.twin.step_across() == :forgiven
  expect_to_cross_late(edit go)
}

test "it's the same if I press one tick late, or press again once it's too late" {
  set_time_limit(6m)
  var go = Shadowed.try_at("Plum Creek")
  (first, second) = each((693, 693), (700, 719))
  press_at(edit go, first)
  if second > first { press_at(edit go, second) }
  expect_to_cross_late(edit go)
}

fn pause_for(go: Shadowed, time: Duration) {
  go.tab.press("escape")
  wait(time)
  go.tab.click("Ride on")
}

test "a pause holds up the half second, and the press that's waiting" {
  set_time_limit(5m)
  var go = Shadowed.try_at("Plum Creek")
  ride_to(edit go, 700)
  pause_for(go, 10s)
  press_at(edit go, 717)
  pause_for(go, 2s)
  expect_to_cross_late(edit go)
}

test "a press that's waiting doesn't carry over to a new try" {
  set_time_limit(6m)
  var go = Shadowed.try_at("Plum Creek")
  press_at(edit go, 700)
  expect looks_held(go)
  go.tab.press("escape")
  go.tab.click("Start over")
  expect not looks_held(go)
  wait(1s)
  go.twin = Ride.short_of(Route(7), 4)
  ride_to(edit go, 687)
  expect hint(go) == "Step across!"
  card = read_card(go)
  expect card.has("Missed") and card.has("False steps 0")
}

test "a press that's 26 ticks late is a false step, and locks me out for a second" {
  set_time_limit(3m)
  var go = Shadowed.try_at("Plum Creek")
  press_at(edit go, 718)
  expect messages(go.tab) == ["Not yet: 2.6 km/h off the pace."] and not looks_held(go)
  press_at(edit go, 767)
  expect hint(go) == "Hold on!" and messages(go.tab).size == 1
  ride_to(edit go, 768)
  expect hint(go) != "Hold on!"
  expect read_card(go).has("False steps 1")
}

test "a press before the hint has ever said to step is a false step at once" {
  set_time_limit(3m)
  var go = Shadowed.try_at("Plum Creek")
  press_at(edit go, 600)
  expect messages(go.tab) == ["Not yet: 3.2 m apart, 6.6 km/h off the pace, 21% out of step."]
}

test "a forgiven press that finds no chance lets go of the button after a second, without a word" {
  set_time_limit(3m)
  var go = Shadowed.try_at("Plum Creek")

  // Tick 722 is the last chance.
  press_at(edit go, 723)
  press_at(edit go, 760)
  ride_to(edit go, 773)
  expect looks_held(go)
  ride_to(edit go, 774)
  expect not looks_held(go) and messages(go.tab) == [] and mount(go) == "Dolly"
  card = read_card(go)
  expect card.has("Missed") and card.has("False steps 0")
}

test "a late press is forgiven in a timed ride, and can cross in the middle of a frame" {
  set_time_limit(3m)
  var ride = Shadowed.timed_ride()
  ride.ride_until(advised_aids, twin => twin.is_ready())
  while ride.twin.is_ready() { ride.ride_for(_ => Aids { stride: -1 }, looks: 1) }
  expect ride.step_across() == :forgiven
  expect is_held(ride.tab, "Step across") and ride.tab.count(css(".toast")) == 0
  ride.ride_until(advised_aids, twin => not twin.is_press_waiting())
  expect ride.twin.outcomes is [:changed(crossing)] and crossing.ticks % 10 != 0
  expect ride.tab.has_text(css(".toast"), "Quill has the mail.")
  expect ride.tab.count(css(".route-map .changed")) == 1
}
