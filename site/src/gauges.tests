import test_tabs { BrowserTab, css, wait }
import ./playing { start_ride }
import ./rules/horse { Aids }
import ./rules/route { Route }

with test_tabs

fn number_in(tab: BrowserTab, selector: Str, attribute: Str) -> F64 {
  (tab.attribute(css(selector), attribute) else "").to_float() else panic("that isn't a number")
}

test "before a station, the gauges show its horse's limits and no readings" {
  tab = start_ride()
  expect tab.texts(css(".limit")) == ["limit 2.2 m", "limit 4.0 km/h", "limit 14%"]
  expect tab.texts(css(".reading")) == ["–", "–", "–"]
  expect number_in(tab, ".distance .zone", "r") == 17.6
  expect number_in(tab, ".speed .zone", "x") == -20.0
  expect number_in(tab, ".stride .zone", "x") == -14.0
}

test "urging shows in the mount's speed and wind, and reining brings it down to a lope" {
  tab = start_ride()
  first = Route(1860).first_horse
  (name, stride) = (first.name, (F64(first.stride) / 1000.0).to_fixed(1))
  tab.key_down("right")
  wait(2s)
  expect tab.texts(css(".horse.mount p")) == ["{name} 54 km/h {stride} m stride"]
  expect number_in(tab, ".mount .level", "aria-valuenow") == 96.0
  tab.key_up("right")
  tab.key_down("left")
  wait(3s)
  expect tab.texts(css(".horse.mount p")) == ["{name} 25 km/h {stride} m stride"]
}

test "the readings and the marks show where the horses are" {
  set_time_limit(2m)
  tab = start_ride()
  wait(15s)
  tab.key_down("up")
  wait(1s)

  // The same ride, measured here in floats.
  var twin = Ride(Route(1860))
  for tick in 0..800 {
    twin.tick(Aids { steer: if tick < 750 { 0 } else { -1 } })
  }

  (mount, fresh) = (twin.mount, twin.fresh?.horse else panic("no horse is loose"))
  aside = F64(mount.across - fresh.across) / 1000.0
  meters = (F64(mount.along - fresh.along) / 1000.0).hypot(aside)
  faster = F64(mount.speed - fresh.speed) * 0.0036
  turn = F64(mount.phase - fresh.phase) / 10_000.0
  sooner = (turn - turn.round()) * 100.0

  expect tab.texts(css(".reading")) == [
    "{((meters * 10.0).ceil() / 10.0).to_fixed(1)} m",
    "{((faster.abs() * 10.0).ceil() / 10.0).to_fixed(1)} km/h",
    "{sooner.abs().ceil().to_fixed(0)}%",
  ]
  expect number_in(tab, ".distance .mount", "cx") == -50.0
  expect number_in(tab, ".distance .mount", "cy").is_near(aside * 8.0, 0.01)
  expect number_in(tab, ".speed .mount", "x1").is_near(faster * 5.0, 0.01)
  expect number_in(tab, ".stride circle.mount", "cx").is_near(sooner, 0.01)
  expect tab.count(css(".met"))
    == [meters <= 2.2, faster.abs() <= 4.0, sooner.abs() <= 14.0].count(it => it)
}
