// A press that comes a moment after "Step across!", mostly at Plum Creek on route 7.
import test_tabs { BrowserTab, css, wait }
import ./hints
import ./playing { aids_named_in, is_held, keys_named_in, start_try, wait_for_card }
import ./rules/horse { Aids }
import ./rules/ride { Ride }
import ./rules/route { Route }
import ./shadow { Shadowed }

with test_tabs

// The keys that the hints name until they first say to step, and for how many ticks each is held.
fn hinted_keys() -> List<(List<Text>, Int)> {
  var ride = Ride.short_of(Route(7), 4), keys = List<(List<Text>, Int)>()
  while not ride.is_ready() {
    hint = hints.next_move(ride)
    named = keys_named_in(hint)
    if keys.is_empty() or keys[keys.size - 1].0 != named { keys.push((named, 0)) }
    keys[keys.size - 1].1 += 1
    ride.tick(aids_named_in(hint))
  }

  keys
}

table Speed     | label: Str            | quarters: Int {
  full          | "Full speed"          | 4
  three_quarter | "Three-quarter speed" | 3
  half          | "Half speed"          | 2
}

// A try that has got to tick `now`. No frame holds more than one tick.
data Try { tab: BrowserTab, speed: Speed, now: Int = 0 }

fn Try.new(speed: Speed = :full) -> Try {
  tab = start_try("Plum Creek", tempo: speed.label)
  tab.set_frame_rate(50)
  wait(1s)
  Try { tab, speed }
}

// Holds the key that the hint names until tick 687, and none from then on.
fn Try.ride_to(edit self, tick: Int) {
  var end = 0
  for (keys, ticks) in hinted_keys() {
    end += ticks
    if @now >= min(end, tick) { continue }
    for key in keys { @tab.key_down(key) }
    @wait_until(min(end, tick))
    for key in keys { @tab.key_up(key) }
  }

  @wait_until(tick)
}

fn Try.wait_until(edit self, tick: Int) {
  frames = (4 * tick).ceil_div(@speed.quarters) - (4 * @now).ceil_div(@speed.quarters)
  wait(20ms * frames)
  @now = tick
}

fn Try.press_at(edit self, tick: Int) {
  @ride_to(tick)
  @tab.press("space")
}

fn Try.hint(self) -> Text { @tab.texts(css(".hint"))[0] }

fn Try.mount(self) -> Text { @tab.texts(css(".horse.mount b"))[0] }

fn Try.messages(self) -> List<Text> { @tab.texts(css(".toast span")) }

fn Try.looks_held(self) -> Bool { is_held(@tab, "Step across") }

fn Try.card(self) -> List<Text> {
  @tab.set_frame_rate(5)
  wait_for_card(@tab)
  @tab.texts(css(".try-card :is(h2, .total, h3 em, .change dd, .tally div)"))
}

test "a press on the first tick of the hint crosses at once" {
  set_time_limit(3m)
  var go = Try()
  go.ride_to(686)
  expect go.hint() != "Step across!"
  go.press_at(687)
  expect go.messages() == ["Narrow change! Vesper has the mail."]
  expect go.card()[..7] == [
    "Made 1 of 1",
    "0:13.8",
    "Narrow",
    "1.2 m of 1.6 m",
    "2.5 km/h of 2.5 km/h",
    "8% of 8%",
    "False steps 0",
  ]
}

// The next chance is at tick 722.
fn Try.expect_to_cross_late(edit self) {
  expect @looks_held()
  @ride_to(721)
  expect @looks_held()
  expect @messages() == [] and @mount() == "Dolly" and @hint() != "Hold on!"
  @ride_to(722)
  expect @messages() == ["Narrow change! Vesper has the mail."] and @mount() == "Vesper"
  expect not @looks_held()
  expect @card() == [
    "Made 1 of 1",
    "0:14.5",
    "Narrow",
    "1.0 m of 1.6 m",
    "2.5 km/h of 2.5 km/h",
    "8% of 8%",
    "False steps 0",
    "Stumbles 0",
    "Distance green 1.5 s",
    "Speed green 3.6 s",
    "Stride green 2.9 s",
    "All three green 0.2 s",
  ]
}

test "a press that's 25 ticks late gets me across at the next chance, at every tempo" {
  set_time_limit(10m)
  var go = Try(speed: each(Speed.all))
  go.ride_to(692)
  expect go.hint() == "Step across!"
  go.ride_to(693)
  expect go.hint() != "Step across!"
  expect not go.looks_held()
  go.press_at(717)
  go.expect_to_cross_late()
}

test "a late tap on the button is forgiven too" {
  set_time_limit(3m)
  var go = Try()
  go.ride_to(717)
  go.tab.tap("Step across")
  go.expect_to_cross_late()
}

test "it's the same if I press one tick late, or press again once it's too late" {
  set_time_limit(6m)
  var go = Try()
  (first, second) = each((693, 693), (700, 719))
  go.press_at(first)
  if second > first { go.press_at(second) }
  go.expect_to_cross_late()
}

fn Try.pause_for(self, time: Duration) {
  @tab.press("escape")
  wait(time)
  @tab.click("Ride on")
}

test "a pause holds up the half second, and the press that's waiting" {
  set_time_limit(5m)
  var go = Try()
  go.ride_to(700)
  go.pause_for(10s)
  go.press_at(717)
  go.pause_for(2s)
  go.expect_to_cross_late()
}

test "a press that's waiting doesn't carry over to a new try" {
  set_time_limit(6m)
  var go = Try()
  go.press_at(700)
  expect go.looks_held()
  go.tab.press("escape")
  go.tab.click("Start over")
  expect not go.looks_held()
  wait(1s)
  go.now = 0
  go.ride_to(687)
  expect go.hint() == "Step across!"
  card = go.card()
  expect card.has("Missed") and card.has("False steps 0")
}

test "a press that's 26 ticks late is a false step, and locks me out for a second" {
  set_time_limit(3m)
  var go = Try()
  go.press_at(718)
  expect go.messages() == ["Not yet: 2.6 km/h off the pace."] and not go.looks_held()
  go.press_at(767)
  expect go.hint() == "Hold on!" and go.messages().size == 1
  go.ride_to(768)
  expect go.hint() != "Hold on!"
  expect go.card().has("False steps 1")
}

test "a press before the hint has ever said to step is a false step at once" {
  set_time_limit(3m)
  var go = Try()
  go.press_at(600)
  expect go.messages() == ["Not yet: 3.2 m apart, 6.6 km/h off the pace, 21% out of step."]
}

test "a forgiven press that finds no chance lets go of the button after a second, without a word" {
  set_time_limit(3m)
  var go = Try()

  // Tick 722 is the last chance.
  go.press_at(723)
  go.press_at(760)
  go.ride_to(773)
  expect go.looks_held()
  go.ride_to(774)
  expect not go.looks_held() and go.messages() == [] and go.mount() == "Dolly"
  card = go.card()
  expect card.has("Missed") and card.has("False steps 0")
}

test "a late press is forgiven in a timed ride, and can cross in the middle of a frame" {
  set_time_limit(3m)
  var ride = Shadowed()
  ride.ride_until(twin => twin.is_ready())
  while ride.twin.is_ready() { ride.hold_for(Aids { stride: -1 }, 1) }
  expect ride.step_across() == :forgiven
  expect is_held(ride.tab, "Step across") and ride.tab.count(css(".toast")) == 0
  ride.ride_until(twin => not twin.is_press_waiting())
  expect ride.twin.outcomes is [:changed(crossing)] and crossing.ticks % 10 != 0
  expect ride.tab.has_text(css(".toast"), "Quill has the mail.")
  expect ride.tab.count(css(".route-map .changed")) == 1
}
