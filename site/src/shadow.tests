// A ride on the page, with a twin beside it that gets the same aids. The twin tells a test where
// the horses really are, so that it can check what the page shows.
import test_tabs { BrowserTab, role, wait }
import ./playing { TempoButton, start_ride, start_try }
import ./riders { hold }
import ./rules/horse { Aids, Horse }
import ./rules/ride { Attempt, Ride }
import ./rules/route { Route, Seed }
import ./words

pub data Shadowed {
  tab: BrowserTab,
  twin: Ride,
  // How many ticks the rider goes between looks at the twin. The page can stop only between frames.
  ticks_per_look: Int,
  tempo: TempoButton = :full,
}

// A timed ride on route 1860. It has ten ticks to a frame, so that a whole route is quick to ride.
pub fn Shadowed.timed_ride() -> Shadowed {
  tab = start_ride()
  tab.set_frame_rate(5)
  Shadowed { tab, twin: Ride(Route(1860)), ticks_per_look: 10 }
}

// A try from the title, just after its still second. It can stop at any tick.
pub fn Shadowed.try_at(station: Str, route: Seed = 7, tempo: TempoButton = :full) -> Shadowed {
  index = Route(route).stations.find_where(one => one.name == station)
    else panic("there's no such station")
  tab = start_try(station, route: route, tempo: tempo.label)
  tab.set_frame_rate(50)
  wait(1s)
  Shadowed { tab, twin: Ride.short_of(Route(route), index), ticks_per_look: 1, tempo }
}

// Whether the mount is within 3 m along the trail of a fresh horse.
pub fn are_level(ride: Ride) -> Bool {
  ride.fresh is some(fresh) and (fresh.horse.along - ride.mount.along).abs() <= 3_000
}

// At each look, `rider` gives the aids to hold until the next. Each step on the page is slow, so
// the twin goes first, and the page follows it for as long as the aids stayed the same.
pub fn Shadowed.ride_until(edit self, rider: fn(Ride) -> Aids, is_there: fn(Ride) -> Bool) {
  while not is_there(@twin) {
    (aids, since) = (rider(@twin), @time_ridden())
    while not is_there(@twin) and rider(@twin) == aids {
      if @twin.is_delivered() { panic("the ride is over") }
      for _ in 0..@ticks_per_look { @twin.tick(aids) }
    }

    hold(@tab, aids, @time_ridden() - since)
  }

  expect @tab.texts(role(:timer)) == [words.clock(@twin.ticks)]
}

pub fn Shadowed.ride_for(edit self, rider: fn(Ride) -> Aids, looks: Int) {
  end = @twin.ticks + looks * @ticks_per_look
  @ride_until(rider, twin => twin.ticks == end)
}

// The real time that the page takes to reach the twin's tick, rounded up to a whole 20 ms.
fn Shadowed.time_ridden(self) -> Duration { 20ms * (4 * @twin.ticks).ceil_div(@tempo.quarters) }

pub fn Shadowed.step_across(edit self) -> Attempt {
  @tab.press("space")
  @twin.step_across()
}
