import test_tabs { BrowserTab, css, role, wait }
import ./playing { open_game, ride_to_town, start_ride }
import ./riders { follow_hints }
import ./rules/horse { Aids }
import ./rules/route { Route }
import ./rules/coach { advised_aids }
import ./shadow { Shadowed }

with test_tabs

// What the page showed at the moment of a change, with each reading beside its gauge's limit.
data Seen { readings: List<Text>, time: Text }

fn make_change(tab: BrowserTab) -> Seen {
  follow_hints(tab)
  (figures, limits) = (tab.texts(css(".reading")), tab.texts(css(".limit")))
  readings = List.filled_by(3, at => "{figures[at]} {limits[at].replace("limit", "of")}")
  seen = Seen { readings, time: tab.texts(role(:timer))[0] }
  tab.press("space")
  seen
}

test "the slip records two changes as they were made, and three that were missed" {
  set_time_limit(5m)
  route = Route(1860)
  names = route.stations.map(station => station.horse.name)
  tab = start_ride()
  tab.set_frame_rate(5)
  (first, second) = (make_change(tab), make_change(tab))
  ride_to_town(tab)
  tab.press("space")

  expect tab.texts(css(".total")) == tab.texts(css(".clock b"))
  expect tab.texts(css(".total"))[0] > "2:35.0" and tab.texts(css(".stamp b")) == ["Late"]
  expect tab.texts(css(".change dd")) == first.readings + second.readings
  expect tab.texts(css(".names")) == [
    "{route.first_horse.name} to {names[0]} at {first.time}",
    "{names[0]} to {names[1]} at {second.time}",
  ]
  expect tab.texts(css(".no-prints")) == names[2..].map(name => "{name} went home unridden.")
  expect tab.texts(css(".tally dd"))[..2] == ["2 of 5", "0"]

  // Fifteen meters is a little over two strides, of four prints each.
  for place in [1, 2] {
    for horse in ["from", "to"] {
      expect 8 <= tab.count(css(".change:nth-child({place}) .{horse} .shoe")) <= 12
    }
  }

  // The step runs from the end of the old horse's track to the end of the new one's.
  for (horse, end) in [("from", "x1"), ("to", "x2")] {
    expect tab.attribute(css(".change:first-child .{horse} circle"), "cx")
      == tab.attribute(css(".change:first-child .leap"), end)
  }

  // The prints are drawn at 20 units to a meter, in a picture that's 360 wide.
  expect tab.texts(css(".scale-bar text")) == ["5 m", "5 m"]
  bar = tab.bounding_box(css(".change:first-child .scale-bar path"))
  picture = tab.bounding_box(css(".change:first-child svg"))
  expect (bar.width / picture.width * 360.0).is_near(100.0, 2.0)
  expect tab.bounding_boxes(css(".shoe")).all(shoe => not shoe.overlaps(bar))

  expect not tab.overflows_horizontally(css(".slip"))
  total = tab.texts(css(".total"))[0]
  expect tab.texts(css(".tally dd"))[3] == total
  tab.click("Ride it again")
  expect tab.texts(role(:timer)) == ["0:00.0"] and tab.count(css(".route-map .changed")) == 0

  tab.reload()
  tab.click("Logbook")
  expect tab.texts(css("tbody tr")) == ["Route 1860 {total} 2"]
}

test "five changes bring the mail in on time" {
  set_time_limit(10m)
  tab = start_ride()
  tab.set_frame_rate(5)
  var grades = List<Text>()
  for _ in 0..5 {
    _ = make_change(tab)
    grades.push(tab.texts(css(".toast"))[0].cut(' ').0)
  }

  ride_to_town(tab)
  expect tab.texts(css(".total"))[0] <= "2:35.0" and tab.texts(css(".stamp b")) == ["On time"]
  expect tab.count(css(".change svg")) == 5 and tab.texts(css(".change em")) == grades
  tab.click("New route")
  expect tab.texts(role(:timer)) == ["0:00.0"] and tab.address() != "/?route=1860"
}

// How many frames to rein in for, and then to leave the horse alone for, so that urging it the rest
// of the way brings the mail in at just this tick.
fn dawdle_until(ride: Ride, arrival: Int) -> (Int, Int) {
  for reining in 1..40 {
    for resting in 1..80 {
      var twin = copy ride
      for _ in 0..10 * reining { twin.tick(Aids { pace: -1 }) }
      for _ in 0..10 * resting { twin.tick(Aids {}) }
      while not twin.is_delivered() { twin.tick(Aids { pace: 1 }) }
      if twin.ticks == arrival { return (reining, resting) }
    }
  }

  panic("no dawdling arrives then")
}

test "a delivery at 2:35.0 is on time, and one that's a tick later is late" {
  set_time_limit(10m)
  (arrival, time, verdict) = each((7_750, "2:35.0", "On time"), (7_751, "2:35.1", "Late"))
  var ride = Shadowed.timed_ride()
  for _ in 0..5 {
    ride.ride_until(advised_aids, twin => twin.is_ready())
    expect ride.step_across() == :crossed
  }

  (reining, resting) = dawdle_until(ride.twin, arrival)
  ride.ride_for(_ => Aids { pace: -1 }, looks: reining)
  ride.ride_for(_ => Aids {}, looks: resting)
  ride_to_town(ride.tab)
  expect ride.tab.texts(css(".total, .stamp b")) == [time, verdict]
  expect ride.tab.count(css(".stamp.late")) == (if verdict == "Late" { 1 } else { 0 })
}

test "a ride with no changes has the time and the tally that the rules give it" {
  set_time_limit(3m)
  var twin = Ride(Route(1860))
  for _ in 0..700 { twin.tick(Aids {}) }
  expect twin.step_across() == :false_step
  while not twin.is_delivered() { twin.tick(Aids { pace: 1 }) }

  tab = start_ride()
  wait(14s)
  tab.press("space")
  tab.set_frame_rate(5)
  ride_to_town(tab)
  time = words.clock(twin.ticks)
  expect tab.texts(css(".total")) == [time] and twin.stumbles > 1
  expect tab.texts(css(".tally dd")) == ["0 of 5", "1", "{twin.stumbles}", time]
  expect tab.count(css(".change svg")) == 0 and tab.count(css(".route-map .missed")) == 5
  tab.press("escape")
  expect tab.is_enabled("Take the mail")
}
