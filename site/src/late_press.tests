// A press that comes a moment after "Step across!", in tries at Plum Creek on route 7.
import test_tabs { BrowserTab, css, wait }
import ./hints
import ./playing { aids_named_in, is_held, key_named_in, start_try, wait_for_card }
import ./rules/ride { Ride }
import ./rules/route { Route }

with test_tabs

// The keys that the hints name until they first say to step, and for how many ticks each is held.
fn hinted_keys() -> List<(Text?, Int)> {
  var ride = Ride.short_of(Route(7), 4), keys = List<(Text?, Int)>()
  while not ride.is_ready() {
    hint = hints.next_move(ride)
    key = key_named_in(hint)
    if keys.is_empty() or keys[keys.size - 1].0 != key { keys.push((key, 0)) }
    keys[keys.size - 1].1 += 1
    ride.tick(aids_named_in(hint))
  }

  keys
}

// A try that has got to tick `now`, and takes a frame for each tick.
data Try { tab: BrowserTab, now: Int = 0 }

fn Try.new() -> Try {
  tab = start_try("Plum Creek")
  tab.set_frame_rate(50)
  wait(1s)
  Try { tab }
}

// Holds the key that the hint names until tick 687, and none from then on.
fn Try.ride_to(edit self, tick: Int) {
  var end = 0
  for (key, ticks) in hinted_keys() {
    end += ticks
    if @now >= min(end, tick) { continue }
    if key is some(name) { @tab.key_down(name) }
    @wait_until(min(end, tick))
    if key is some(name) { @tab.key_up(name) }
  }

  @wait_until(tick)
}

fn Try.wait_until(edit self, tick: Int) {
  wait(20ms * (tick - @now))
  @now = tick
}

fn Try.press_at(edit self, tick: Int) {
  @ride_to(tick)
  @tab.press("space")
}

fn Try.hint(self) -> Text { @tab.texts(css(".hint"))[0] }

fn Try.mount(self) -> Text { @tab.texts(css(".horse.mount b"))[0] }

fn Try.messages(self) -> List<Text> { @tab.texts(css(".toast span")) }

fn Try.looks_held(self) -> Bool { is_held(@tab, "Step across") }

fn Try.card(self) -> List<Text> {
  @tab.set_frame_rate(5)
  wait_for_card(@tab)
  @tab.texts(css(".try-card :is(h2, .total, h3 em, .change dd, .tally div)"))
}

test "a press on the first tick of the hint crosses at once" {
  set_time_limit(3m)
  var go = Try()
  go.ride_to(686)
  expect go.hint() != "Step across!"
  go.press_at(687)
  expect go.messages() == ["Narrow change! Vesper has the mail."]
  expect go.card()[..7] == [
    "Made 1 of 1",
    "0:13.8",
    "Narrow",
    "1.2 m of 1.6 m",
    "2.5 km/h of 2.5 km/h",
    "8% of 8%",
    "False steps 0",
  ]
}

test "a press that's 25 ticks late gets me across at the next chance" {
  set_time_limit(3m)
  var go = Try()
  go.ride_to(692)
  expect go.hint() == "Step across!"
  go.ride_to(693)
  expect go.hint() != "Step across!"
  expect not go.looks_held()
  go.press_at(717)
  expect go.looks_held()
  go.ride_to(721)
  expect go.looks_held()
  expect go.messages() == [] and go.mount() == "Dolly" and go.hint() != "Hold on!"
  go.ride_to(722)
  expect go.messages() == ["Narrow change! Vesper has the mail."] and go.mount() == "Vesper"
  expect not go.looks_held()
  expect go.card()[..7] == [
    "Made 1 of 1",
    "0:14.5",
    "Narrow",
    "1.0 m of 1.6 m",
    "2.5 km/h of 2.5 km/h",
    "8% of 8%",
    "False steps 0",
  ]
}

test "a press that's 26 ticks late is a false step, and locks me out for a second" {
  set_time_limit(3m)
  var go = Try()
  go.press_at(718)
  expect go.messages() == ["Not yet: 2.6 km/h off the pace."] and not go.looks_held()
  go.press_at(767)
  expect go.hint() == "Hold on!" and go.messages().size == 1
  go.ride_to(768)
  expect go.hint() != "Hold on!"
  expect go.card().has("False steps 1")
}

test "a press before the hint has ever said to step is a false step at once" {
  set_time_limit(3m)
  var go = Try()
  go.press_at(600)
  expect go.messages() == ["Not yet: 3.2 m apart, 6.6 km/h off the pace, 21% out of step."]
}

test "a forgiven press that finds no chance lets go of the button after a second, without a word" {
  set_time_limit(3m)
  var go = Try()

  // Tick 722 is the last chance.
  go.press_at(723)
  go.press_at(760)
  go.ride_to(773)
  expect go.looks_held()
  go.ride_to(774)
  expect not go.looks_held() and go.messages() == [] and go.mount() == "Dolly"
  card = go.card()
  expect card.has("Missed") and card.has("False steps 0")
}
