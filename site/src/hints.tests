import random
import test_tabs { becomes_true, css, wait }
import ./playing { screens, start_ride }
import ./riders { aids_named_in, follow_hints, obey, ride_by_hints }
import ./rules/change { Gap, limits_for }
import ./rules/ground { Obstacle }
import ./rules/horse { Aids }
import ./rules/route { Route, Seed, due_ticks }

test "an excuse names just the measures that were over their limits" {
  reading = Reading {
    gap: Gap { distance: 23, speed: 40, stride: 31 },
    limits: limits_for(:steady),
  }

  expect excuse(reading) == "Not yet: 2.3 m apart, 31% out of step."
}

test "doing as the hints say turns all three gauges green, and makes the change" with test_tabs {
  set_time_limit(2m)
  tab = start_ride()
  route = Route(1860)
  expect tab.texts(css(".hint")) == ["{route.stations[0].name} in 130 m: urge on"]
  follow_hints(tab)
  expect tab.count(css(".met")) == 3 and tab.count(css(".step.ready")) == 1

  // The second press finds no horse to step onto.
  tab.press("space")
  tab.press("space")
  name = route.stations[0].horse.name
  expect tab.texts(css(".horse b")) == [name, route.stations[1].horse.name]
  expect tab.count(css(".toast")) == 1 and tab.has_text(css(".toast"), "{name} has the mail.")
  expect tab.texts(css(".limit")) == ["limit 2.0 m", "limit 3.5 km/h", "limit 12%"]
  expect tab.count(css(".route-map .changed")) == 1
}

test "stepping too soon keeps the mail where it is, and the change can still be made"
    with test_tabs {
  set_time_limit(2m)
  tab = start_ride()
  route = Route(1860)
  wait(13s)
  apart = tab.texts(css(".reading"))[0]
  tab.click("Step across")
  expect tab.has_text(css(".toast"), "Not yet: {apart} apart")
  expect tab.texts(css(".hint")) == ["Hold on!"]
  expect tab.texts(css(".horse.mount b")) == [route.first_horse.name]

  follow_hints(tab)
  tab.tap("Step across")
  expect tab.texts(css(".horse.mount b")) == [route.stations[0].horse.name]
}

test "a rider who dawdles is warned, and then told that the horse has gone" with test_tabs {
  set_time_limit(2m)
  tab = start_ride()
  wait(40s)
  expect becomes_true(20s, () => tab.has_text(css(".hint"), "left"))
  expect tab.texts(css(".hint")) == ["Urge on (100 m left)"]
  expect becomes_true(30s, () => tab.count(css(".route-map .missed")) == 1)
  expect tab.has_text(css(".toast"), "{Route(1860).stations[0].horse.name} has turned for home.")
}

test "the hint warns of the first obstacle, and doing as it says gets past" with test_tabs {
  set_time_limit(2m)
  (seed, warning) = each((1, "Thorn bush ahead: steer up"), (3, "Stump ahead: steer "))
  tab = start_ride("/?route={seed}")
  wait(5300ms)
  hint = tab.texts(css(".hint"))[0]
  expect hint.starts_with(warning)
  key = hint.cut_last(' ').1 else panic("the hint names no way round")
  tab.key_down(key)
  expect becomes_true(2s, () => tab.texts(css(".hint")) != [hint])
  tab.key_up(key)

  // That's well past 80 m, and a stumble would have cost speed and a tenth of the wind.
  wait(3s)
  expect tab.has_text(css(".horse.mount p"), " 36 km/h ")
  wind = (tab.attribute(css(".mount .level"), "aria-valuenow") else "").to_int()
  expect wind is some(percent) and percent > 90
}

test "a warning that asks for two keys fits every screen, and holding both gets past"
    with test_tabs {
  set_time_limit(2m)
  tab = start_ride("/?route=339")
  tab.key_down("right")
  wait(4300ms)
  tab.key_up("right")
  expect tab.texts(css(".hint")) == ["Thorn bush ahead: rein in and steer down"]
  for (width, height) in screens {
    tab.resize(width, height)
    box = tab.bounding_box(css(".hint"))

    // This leaves room for a font that's an eighth wider than the test's, as a phone's may be.
    expect box.x >= box.width / 16.0 and box.x + box.width * 17.0 / 16.0 <= F64(width)
    expect tab.bounding_boxes(css(".clock, button")).filter(it => it.overlaps(box)) == []
  }

  tab.key_down("left")
  tab.key_down("down")
  wait(1500ms)
  var twin = Ride(Route(339))
  for tick in 0..290 {
    twin.tick(if tick < 215 { Aids { pace: 1 } } else { Aids { pace: -1, steer: 1 } })
  }

  expect twin.stumbles == 0
    and tab.has_text(css(".horse.mount p"), " {words.pace(twin.mount.speed)} ")
  expect not tab.has_text(css(".hint"), " ahead: ")
}

fn to_town(seed: Seed, delay: Int, meanwhile: Str = "") -> Ride {
  ride_by_hints(Ride(Route(seed)), ride => ride.is_delivered(), delay, meanwhile: meanwhile)
}

// On these two routes, steering from 30 m isn't enough for the line that the hints leave me on.
test "the hints get me past a wide clump that I come to fast, along the trail's edge" {
  expect to_town(each(4_670, 2_633), delay: 0).stumbles == 0
}

// Whether a try from the title's list ends in a change.
fn makes_change(seed: Seed, station: Size, delay: Int) -> Bool {
  start = Ride.short_of(Route(seed), station)
  ride_by_hints(start, ride => ride.outcomes.size > station, delay).changes_made() == 1
}

test "a rider who practices by the hints makes nearly every change" {
  set_time_limit(5m)
  made = List.filled_by(500, at => makes_change(1 + at / 5, at % 5, delay: 0))
  expect made.count(it => it) >= 490
}

test "a rider who practices half a second late, at half speed, mostly makes the fifth change" {
  set_time_limit(5m)
  made = List.filled_by(100, at => makes_change(1 + at, 4, delay: 13))
  expect made.count(it => it) >= 85
}

// The ticks that routes 1 to 100 take a rider who obeys each hint at once. They guard the rules and
// the hints against a change that nobody meant, which would make a logbook's times unfair.
const prompt_times: List<Int> = [
  7539, 7523, 7481, 7568, 7633, 7551, 7622, 7576, 7490, 7529, 7495, 7575, 7499, 7526, 7464, 7700,
  7550, 7543, 7533, 7523, 7463, 7496, 7489, 7617, 7520, 7681, 7526, 7579, 7504, 7556, 7528, 7769,
  7553, 7585, 7517, 7701, 7480, 7627, 7495, 7581, 7564, 7465, 7710, 7504, 7696, 7514, 7495, 7517,
  7462, 7476, 7724, 7609, 7461, 7594, 7569, 7561, 7551, 7493, 7407, 7577, 7612, 7561, 7592, 7488,
  7599, 7515, 7480, 7587, 7661, 7608, 7642, 7546, 7489, 7708, 7621, 7633, 7590, 7611, 7495, 7523,
  7615, 7526, 7717, 7607, 7569, 7597, 7499, 7706, 7481, 7511, 7552, 7521, 7638, 7598, 7561, 7614,
  7607, 7499, 7612, 7501,
]

test "a rider who only follows the hints seldom stumbles, and is on time" {
  set_time_limit(10m)
  rides = List.filled_by(100, index => to_town(index + 1, delay: 0))
  expect rides.sum(ride => ride.stumbles) <= 10
  expect rides.count(ride => ride.ticks <= due_ticks) >= 98
  expect rides.sum(ride => ride.changes_made()) >= 495
  expect rides.map(ride => ride.ticks) == prompt_times
}

// "Ride for the post office!" names no key. The rider above just holds the pace there, and so is
// late on route 32.
test "a rider who follows the hints, and urges on for the post office, is always on time" {
  set_time_limit(10m)
  var ride = Ride(Route(each(1..=100)))
  while not ride.is_delivered() {
    obey(edit ride, next_move(ride).replace("Ride for the post office!", "Urge on"))
  }

  expect ride.ticks <= due_ticks
}

test "a rider who follows the hints 0.3 seconds late seldom stumbles, and is mostly on time" {
  set_time_limit(10m)
  rides = List.filled_by(100, index => to_town(index + 1, delay: 15))
  expect rides.sum(ride => ride.stumbles) <= 200
  expect rides.count(ride => ride.ticks <= due_ticks) >= 65
}

// This guards the forgiving of late presses. Without it, the rider who urges on from the start
// makes about 306 false steps, and only about 363 changes.
test "a rider who follows the hints half a second late takes no false step" {
  set_time_limit(10m)
  meanwhile = each("Urge on", "")
  rides = List.filled_by(100, index => to_town(index + 1, delay: 25, meanwhile: meanwhile))
  expect rides.sum(ride => ride.false_steps) == 0
  expect rides.sum(ride => ride.changes_made()) >= 400
}

test "a rider who is slow to react can still make most of the changes" {
  expect to_town(each(1..=20), delay: 15).changes_made() >= 4
}

// The obstacles that a horse on this line would run over, up to so far ahead of it.
fn in_the_way(ride: Ride, runner: Horse, within: Int) -> List<Obstacle> {
  ride.route.ground.visible_from(runner.along).map(one => one.obstacle).filter(one => {
    0 <= one.along - runner.along <= within
      and (one.across - runner.across).abs() < one.kind.radius + 150
  })
}

fn expect_a_safe_hint(ride: Ride, hint: Str) {
  (subject, way) = hint.cut_text(" ahead: ")
  if way is some(words) {
    expect subject is "Boulder" | "Thorn bush" | "Stump"
    steer = words.strip_prefix("rein in and ") else words
    expect steer is "steer up" | "steer down" or (words == "rein in" and ride.fresh is not none)
  } else if hint != "Step across!" {
    expect in_the_way(ride, ride.mount, within: 20_000) == []
    steer = aids_named_in(hint).steer
    if steer == 0 { return }

    // The rider steers for 0.3 seconds and then lets go, while the obstacles stay as far off.
    var runner = copy ride.mount
    for tick in 0..25 {
      runner.obey(Aids { steer: if tick < 15 { steer } else { 0 } }, ground.Ground())
      runner.along = ride.mount.along
      expect in_the_way(ride, runner, within: 20_000) == []
    }
  }
}

test "however I ride, the hint warns of what's in my way, and steers me into nothing" (seed: Seed) {
  set_time_limit(2m)
  var ride = Ride(Route(seed)), rng = random.new(seed), whim: Aids? = none
  while not ride.is_delivered() {
    hint = next_move(ride)
    expect_a_safe_hint(ride, hint)
    if rng.chance(0.002) { _ = ride.step_across() }
    if rng.chance(0.02) {
      whim = if rng.chance(0.3) { Aids { pace: 1, steer: rng.between(-1, 1) } } else { none }
    }

    if whim is some(aids) { ride.tick(aids) } else { obey(edit ride, hint) }
  }
}
