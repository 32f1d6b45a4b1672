import test_tabs { BrowserTab, css, wait }
import ./playing { is_inside, number_in, open_game, screens, start_ride }
import ./rules/horse { Aids }
import ./rules/route { Route }
import ./rules/coach { advised_aids }
import ./rules/samples { fresh_horse }
import ./shadow { Shadowed }

with test_tabs

test "before a station, the gauges show its horse's limits and no readings" {
  tab = start_ride()
  expect tab.texts(css(".limit")) == ["limit 2.2 m", "limit 4.0 km/h", "limit 14%"]
  expect tab.texts(css(".reading")) == ["–", "–", "–"]
  expect number_in(tab, ".distance .zone", "r") == 17.6
  expect number_in(tab, ".speed .zone", "x") == -20.0
  expect number_in(tab, ".stride .zone", "x") == -14.0
}

test "the readings and the marks show where the horses are" {
  set_time_limit(2m)
  tab = start_ride()
  wait(15s)
  tab.key_down("up")
  wait(1s)

  // The same ride, measured here in floats.
  var twin = Ride(Route(1860))
  for tick in 0..800 {
    twin.tick(Aids { steer: if tick < 750 { 0 } else { -1 } })
  }

  (mount, fresh) = (twin.mount, fresh_horse(twin))
  aside = F64(mount.across - fresh.across) / 1000.0
  meters = (F64(mount.along - fresh.along) / 1000.0).hypot(aside)
  faster = F64(mount.speed - fresh.speed) * 0.0036
  turn = F64(mount.phase - fresh.phase) / 10_000.0
  sooner = (turn - turn.round()) * 100.0

  expect tab.texts(css(".reading")) == [
    "{((meters * 10.0).ceil() / 10.0).to_fixed(1)} m",
    "{((faster.abs() * 10.0).ceil() / 10.0).to_fixed(1)} km/h",
    "{sooner.abs().ceil().to_fixed(0)}%",
  ]
  expect number_in(tab, ".distance .mount", "cx") == -50.0
  expect number_in(tab, ".distance .mount", "cy").is_near(aside * 8.0, 0.01)
  expect number_in(tab, ".speed .mount", "x1").is_near(faster * 5.0, 0.01)
  expect number_in(tab, ".stride circle.mount", "cx").is_near(sooner, 0.01)
  expect tab.count(css(".met"))
    == [meters <= 2.2, faster.abs() <= 4.0, sooner.abs() <= 14.0].count(it => it)
}

// The mount races past the fresh horse, far to its side and half a stride out, so that every mark
// is at the end of its gauge.
fn race_past() -> BrowserTab {
  tab = start_ride()
  tab.key_down("right")
  wait(8600ms)
  expect tab.texts(css(".reading")) == ["4.5 m", "24.9 km/h", "48%"]
  tab
}

test "on a phone, the speed gauge's mark shows when the speeds are far apart" {
  expect is_inside(race_past(), ".speed .mount", ".speed svg")
}

test "every gauge shows its mark, its zone, its reading and its limit, on any screen" {
  set_time_limit(2m)
  tab = race_past()
  tab.press("escape")
  for (width, height) in screens {
    tab.resize(width, height)
    for (gauge, mark) in [("distance", "circle"), ("speed", "line"), ("stride", "circle")] {
      expect tab.bounding_box(css(".{gauge} svg")).height >= 25.0
      expect is_inside(tab, ".{gauge} {mark}.mount", ".{gauge} svg")
      for part in ["h2", ".reading", ".zone", ".limit"] {
        expect is_inside(tab, ".{gauge} {part}", ".gauge.{gauge}")
      }
    }

    expect not tab.overflows_horizontally(css(".gauge, .gauge > p, .gauge > h2"))
  }
}

// A horse's limits in meters, km/h and hundredths of a stride, written out here and not looked up.
data Limits { shyness: Str, distance: F64, speed: F64, stride: F64 }

const limits_by_station = [
  Limits { shyness: "steady", distance: 2.2, speed: 4.0, stride: 14.0 },
  Limits { shyness: "watchful", distance: 2.0, speed: 3.5, stride: 12.0 },
  Limits { shyness: "watchful", distance: 2.0, speed: 3.5, stride: 12.0 },
  Limits { shyness: "shy", distance: 1.8, speed: 3.0, stride: 10.0 },
  Limits { shyness: "skittish", distance: 1.6, speed: 2.5, stride: 8.0 },
]

fn expect_limits(tab: BrowserTab, limits: Limits) {
  expect tab.has_text(css(".horse.fresh"), " {limits.shyness} ")
  expect tab.texts(css(".limit")) == [
    "limit {limits.distance.to_fixed(1)} m",
    "limit {limits.speed.to_fixed(1)} km/h",
    "limit {limits.stride.to_fixed(0)}%",
  ]

  expect number_in(tab, ".distance .zone", "r").is_near(limits.distance * 8.0, 0.001)
  for (gauge, reach) in [("speed", limits.speed * 5.0), ("stride", limits.stride)] {
    expect number_in(tab, ".{gauge} .zone", "x") == -reach
    expect number_in(tab, ".{gauge} .zone", "width") == 2.0 * reach
  }
}

// Whether each measure is within its limit, by the horses' own places, speeds and phases.
fn truly_met(ride: Ride, limits: Limits) -> List<Bool> {
  (mount, fresh) = (ride.mount, fresh_horse(ride))
  apart = (mount.phase - fresh.phase).abs()
  [
    F64(mount.along - fresh.along).hypot(F64(mount.across - fresh.across))
      <= limits.distance * 1000.0,
    F64(mount.speed - fresh.speed).abs() * 0.0036 <= limits.speed,
    F64(min(apart, 10_000 - apart)) <= limits.stride * 100.0,
  ]
}

fn marks_in_zones(tab: BrowserTab) -> List<Bool> {
  [
    number_in(tab, ".distance .mount", "cx").hypot(number_in(tab, ".distance .mount", "cy"))
      <= number_in(tab, ".distance .zone", "r"),
    number_in(tab, ".speed .mount", "x1").abs() <= -number_in(tab, ".speed .zone", "x"),
    number_in(tab, ".stride circle.mount", "cx").abs() <= -number_in(tab, ".stride .zone", "x"),
  ]
}

test "every horse's limits and zones are shown, and a gauge is green just when it's within them" {
  set_time_limit(10m)
  var ride = Shadowed.timed_ride()
  tab = ride.tab
  for limits in limits_by_station {
    expect_limits(tab, limits)
    ride.ride_until(advised_aids, twin => twin.fresh is not none)
    expect_limits(tab, limits)

    // This looks at every frame once the horses are level, and until then when a gauge should turn.
    loop {
      met = truly_met(ride.twin, limits)
      expect marks_in_zones(tab) == met
      expect ["distance", "speed", "stride"].map(gauge => tab.count(css(".{gauge}.met")) == 1)
        == met
      is_ready = not met.has(false)
      expect (tab.count(css(".step.ready")) == 1) == is_ready
      if is_ready { break }
      ride.ride_for(advised_aids, looks: 1)
      ride.ride_until(
        advised_aids,
        twin => shadow.are_level(twin) or truly_met(twin, limits) != met,
      )
    }

    expect ride.step_across() == :crossed
    expect tab.texts(css(".horse.mount b")) == [ride.twin.mount.nature.name]
  }
}
