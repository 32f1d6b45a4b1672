import test_tabs { BrowserTab, css, wait }
import ./playing { open_game, screens, start_ride }
import ./rules/horse { Aids }
import ./rules/route { Route }
import ./rules/coach { advised_aids }
import ./rules/samples { fresh_horse }
import ./shadow { Shadowed }

with test_tabs

fn number_in(tab: BrowserTab, selector: Str, attribute: Str) -> F64 {
  (tab.attribute(css(selector), attribute) else "").to_float() else panic("that isn't a number")
}

test "before a station, the gauges show its horse's limits and no readings" {
  tab = start_ride()
  expect tab.texts(css(".limit")) == ["limit 2.2 m", "limit 4.0 km/h", "limit 14%"]
  expect tab.texts(css(".reading")) == ["–", "–", "–"]
  expect number_in(tab, ".distance .zone", "r") == 17.6
  expect number_in(tab, ".speed .zone", "x") == -20.0
  expect number_in(tab, ".stride .zone", "x") == -14.0
}

test "urging shows in the mount's speed and wind, and reining brings it down to a lope" {
  tab = start_ride()
  first = Route(1860).first_horse
  (name, stride) = (first.name, (F64(first.stride) / 1000.0).to_fixed(1))
  tab.key_down("right")
  wait(2s)
  expect tab.texts(css(".horse.mount p")) == ["{name} 54 km/h {stride} m stride"]
  expect number_in(tab, ".mount .level", "aria-valuenow") == 96.0
  tab.key_up("right")
  tab.key_down("left")
  wait(3s)
  expect tab.texts(css(".horse.mount p")) == ["{name} 25 km/h {stride} m stride"]
}

test "the readings and the marks show where the horses are" {
  set_time_limit(2m)
  tab = start_ride()
  wait(15s)
  tab.key_down("up")
  wait(1s)

  // The same ride, measured here in floats.
  var twin = Ride(Route(1860))
  for tick in 0..800 {
    twin.tick(Aids { steer: if tick < 750 { 0 } else { -1 } })
  }

  (mount, fresh) = (twin.mount, fresh_horse(twin))
  aside = F64(mount.across - fresh.across) / 1000.0
  meters = (F64(mount.along - fresh.along) / 1000.0).hypot(aside)
  faster = F64(mount.speed - fresh.speed) * 0.0036
  turn = F64(mount.phase - fresh.phase) / 10_000.0
  sooner = (turn - turn.round()) * 100.0

  expect tab.texts(css(".reading")) == [
    "{((meters * 10.0).ceil() / 10.0).to_fixed(1)} m",
    "{((faster.abs() * 10.0).ceil() / 10.0).to_fixed(1)} km/h",
    "{sooner.abs().ceil().to_fixed(0)}%",
  ]
  expect number_in(tab, ".distance .mount", "cx") == -50.0
  expect number_in(tab, ".distance .mount", "cy").is_near(aside * 8.0, 0.01)
  expect number_in(tab, ".speed .mount", "x1").is_near(faster * 5.0, 0.01)
  expect number_in(tab, ".stride circle.mount", "cx").is_near(sooner, 0.01)
  expect tab.count(css(".met"))
    == [meters <= 2.2, faster.abs() <= 4.0, sooner.abs() <= 14.0].count(it => it)
}

fn is_inside(tab: BrowserTab, inner: Str, outer: Str) -> Bool {
  (part, whole) = (tab.bounding_box(css(inner)), tab.bounding_box(css(outer)))
  whole.x <= part.x
    and part.x + part.width <= whole.x + whole.width
    and whole.y <= part.y
    and part.y + part.height <= whole.y + whole.height
}

// The mount races past the fresh horse, far to its side and half a stride out, so that every mark
// is at the end of its gauge.
fn race_past() -> BrowserTab {
  tab = start_ride()
  tab.key_down("right")
  wait(8600ms)
  expect tab.texts(css(".reading")) == ["4.5 m", "24.9 km/h", "48%"]
  tab
}

test "on a phone, the speed gauge's mark shows when the speeds are far apart" {
  expect is_inside(race_past(), ".speed .mount", ".speed svg")
}

test "every gauge shows its mark, its zone, its reading and its limit, on any screen" {
  set_time_limit(2m)
  tab = race_past()
  tab.press("escape")
  for (width, height) in screens {
    tab.resize(width, height)
    for (gauge, mark) in [("distance", "circle"), ("speed", "line"), ("stride", "circle")] {
      expect tab.bounding_box(css(".{gauge} svg")).height >= 25.0
      expect is_inside(tab, ".{gauge} {mark}.mount", ".{gauge} svg")
      for part in ["h2", ".reading", ".zone", ".limit"] {
        expect is_inside(tab, ".{gauge} {part}", ".gauge.{gauge}")
      }
    }

    expect not tab.overflows_horizontally(css(".gauge, .gauge > p, .gauge > h2"))
  }
}

fn expect_strides_to_be_whole(tab: BrowserTab) {
  tab.press("escape")
  for (width, height) in screens {
    tab.resize(width, height)
    for horse in [".horse.mount", ".horse.fresh"] {
      expect is_inside(tab, "{horse} small", horse)
      expect tab.bounding_box(css("{horse} p")).height < 30.0
    }

    expect not tab.overflows_horizontally(css(".horse, .horse p"))
  }
}

test "both horses' strides can be read whole, on any screen" {
  set_time_limit(2m)
  tab = start_ride("/?route=7")
  tab.key_down("right")
  wait(9200ms)
  expect tab.texts(css(".horse small")) == ["6.2 m stride", "6.6 m stride"]
  expect_strides_to_be_whole(tab)
}

test "the stride can be read whole after the longest name and shyness" {
  set_time_limit(2m)
  seed = List
    .filled_by(100, at => at + 1)
    .first_where(it => Route(it).stations[1].horse.name == "Juniper")
  tab = open_game("/?route={seed else panic("no route has Juniper there")}")
  tab.click("Practice")
  tab.click(css(".stations li:nth-child(2) button"))
  expect tab.has_text(css(".horse.fresh p"), "Juniper watchful")
  expect_strides_to_be_whole(tab)
}

// A horse's limits in meters, km/h and hundredths of a stride, written out here and not looked up.
data Limits { shyness: Str, distance: F64, speed: F64, stride: F64 }

const limits_by_station = [
  Limits { shyness: "steady", distance: 2.2, speed: 4.0, stride: 14.0 },
  Limits { shyness: "watchful", distance: 2.0, speed: 3.5, stride: 12.0 },
  Limits { shyness: "watchful", distance: 2.0, speed: 3.5, stride: 12.0 },
  Limits { shyness: "shy", distance: 1.8, speed: 3.0, stride: 10.0 },
  Limits { shyness: "skittish", distance: 1.6, speed: 2.5, stride: 8.0 },
]

fn expect_limits(tab: BrowserTab, limits: Limits) {
  expect tab.has_text(css(".horse.fresh"), " {limits.shyness} ")
  expect tab.texts(css(".limit")) == [
    "limit {limits.distance.to_fixed(1)} m",
    "limit {limits.speed.to_fixed(1)} km/h",
    "limit {limits.stride.to_fixed(0)}%",
  ]

  expect number_in(tab, ".distance .zone", "r").is_near(limits.distance * 8.0, 0.001)
  for (gauge, reach) in [("speed", limits.speed * 5.0), ("stride", limits.stride)] {
    expect number_in(tab, ".{gauge} .zone", "x") == -reach
    expect number_in(tab, ".{gauge} .zone", "width") == 2.0 * reach
  }
}

// Whether each measure is within its limit, by the horses' own places, speeds and phases.
fn truly_met(ride: Ride, limits: Limits) -> List<Bool> {
  (mount, fresh) = (ride.mount, fresh_horse(ride))
  apart = (mount.phase - fresh.phase).abs()
  [
    F64(mount.along - fresh.along).hypot(F64(mount.across - fresh.across))
      <= limits.distance * 1000.0,
    F64(mount.speed - fresh.speed).abs() * 0.0036 <= limits.speed,
    F64(min(apart, 10_000 - apart)) <= limits.stride * 100.0,
  ]
}

fn marks_in_zones(tab: BrowserTab) -> List<Bool> {
  [
    number_in(tab, ".distance .mount", "cx").hypot(number_in(tab, ".distance .mount", "cy"))
      <= number_in(tab, ".distance .zone", "r"),
    number_in(tab, ".speed .mount", "x1").abs() <= -number_in(tab, ".speed .zone", "x"),
    number_in(tab, ".stride circle.mount", "cx").abs() <= -number_in(tab, ".stride .zone", "x"),
  ]
}

test "every horse's limits and zones are shown, and a gauge is green just when it's within them" {
  set_time_limit(10m)
  var ride = Shadowed.timed_ride()
  tab = ride.tab
  for limits in limits_by_station {
    expect_limits(tab, limits)
    ride.ride_until(advised_aids, twin => twin.fresh is not none)
    expect_limits(tab, limits)

    // This looks at every frame once the horses are level, and until then when a gauge should turn.
    loop {
      met = truly_met(ride.twin, limits)
      expect marks_in_zones(tab) == met
      expect ["distance", "speed", "stride"].map(gauge => tab.count(css(".{gauge}.met")) == 1)
        == met
      is_ready = not met.has(false)
      expect (tab.count(css(".step.ready")) == 1) == is_ready
      if is_ready { break }
      ride.ride_for(advised_aids, looks: 1)
      ride.ride_until(
        advised_aids,
        twin => shadow.are_level(twin) or truly_met(twin, limits) != met,
      )
    }

    expect ride.step_across() == :crossed
    expect tab.texts(css(".horse.mount b")) == [ride.twin.mount.nature.name]
  }
}
