import test_tabs { becomes_true, css, wait }
import ./playing { follow_hints, start_ride }
import ./rules/change { Gap, limits_for }
import ./rules/route { Route }

test "an excuse names just the measures that were over their limits" {
  reading = Reading {
    gap: Gap { distance: 23, speed: 40, stride: 31 },
    limits: limits_for(:steady),
  }

  expect excuse(reading) == "Not yet: 2.3 m apart, 31% out of step."
}

test "doing as the hints say turns all three gauges green, and makes the change" with test_tabs {
  set_time_limit(2m)
  tab = start_ride()
  route = Route(1860)
  expect tab.texts(css(".hint")) == ["{route.stations[0].name} in 130 m: urge on"]
  follow_hints(tab)
  expect tab.count(css(".met")) == 3 and tab.count(css(".step.ready")) == 1

  // The second press finds no horse to step onto.
  tab.press("space")
  tab.press("space")
  name = route.stations[0].horse.name
  expect tab.texts(css(".horse b")) == [name, route.stations[1].horse.name]
  expect tab.count(css(".toast")) == 1 and tab.has_text(css(".toast"), "{name} has the mail.")
  expect tab.texts(css(".limit")) == ["limit 2.0 m", "limit 3.5 km/h", "limit 12%"]
  expect tab.count(css(".route-map .changed")) == 1
}

test "stepping too soon keeps the mail where it is, and the change can still be made"
    with test_tabs {
  set_time_limit(2m)
  tab = start_ride()
  route = Route(1860)
  wait(13s)
  apart = tab.texts(css(".reading"))[0]
  tab.click("Step across")
  expect tab.has_text(css(".toast"), "Not yet: {apart} apart")
  expect tab.texts(css(".hint")) == ["Hold on!"]
  expect tab.texts(css(".horse.mount b")) == [route.first_horse.name]

  follow_hints(tab)
  tab.tap("Step across")
  expect tab.texts(css(".horse.mount b")) == [route.stations[0].horse.name]
}

test "holding Space down doesn't step when the gauges turn green" with test_tabs {
  set_time_limit(2m)
  tab = start_ride()
  tab.key_down("space")
  follow_hints(tab)
  tab.key_repeat("space")
  expect tab.texts(css(".horse.mount b")) == [Route(1860).first_horse.name]
}

test "a rider who dawdles is warned, and then told that the horse has gone" with test_tabs {
  set_time_limit(2m)
  tab = start_ride()
  wait(40s)
  expect becomes_true(20s, () => tab.has_text(css(".hint"), "left"))
  expect tab.texts(css(".hint")) == ["Urge on (100 m left)"]
  expect becomes_true(30s, () => tab.count(css(".route-map .missed")) == 1)
  expect tab.has_text(css(".toast"), "{Route(1860).stations[0].horse.name} has turned for home.")
}

test "leaning on the fresh horse shows in its nerves" with test_tabs {
  set_time_limit(2m)
  tab = start_ride()
  follow_hints(tab)
  expect tab.attribute(css(".fresh .level"), "aria-valuenow") == "0"
  tab.key_down("up")
  wait(1500ms)

  // A steady horse's nerves fray by 30% a second, once the two are touching.
  nerves = (tab.attribute(css(".fresh .level"), "aria-valuenow") else "").to_int()
  expect nerves is some(percent) and 15 <= percent <= 45
}

test "the hint warns of the first obstacle, and doing as it says gets past" with test_tabs {
  set_time_limit(2m)
  (seed, warning) = each((1, "Thorn bush ahead: steer up"), (3, "Stump ahead: steer "))
  tab = start_ride("/?route={seed}")
  wait(5300ms)
  hint = tab.texts(css(".hint"))[0]
  expect hint.starts_with(warning)
  key = hint.cut_last(' ').1 else panic("the hint names no way round")
  tab.key_down(key)
  expect becomes_true(2s, () => tab.texts(css(".hint")) != [hint])
  tab.key_up(key)

  // That's well past 80 m, and a stumble would have cost speed and a tenth of the wind.
  wait(3s)
  expect tab.has_text(css(".horse.mount p"), " 36 km/h ")
  wind = (tab.attribute(css(".mount .level"), "aria-valuenow") else "").to_int()
  expect wind is some(percent) and percent > 90
}
