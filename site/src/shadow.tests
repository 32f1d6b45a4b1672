// A ride on the page, with a twin beside it that gets the same aids. The twin tells a test where
// the horses really are, so that it can check what the page shows.
import test_tabs { BrowserTab, role, wait }
import ./hints
import ./playing { aids_named_in, start_ride }
import ./rules/coach
import ./rules/horse { Aids, Horse }
import ./rules/ride { Attempt, Ride }
import ./rules/route { Route }
import ./words

pub data Shadowed { tab: BrowserTab, twin: Ride }

pub fn Shadowed.new() -> Shadowed {
  tab = start_ride()
  tab.set_frame_rate(5)
  Shadowed { tab, twin: Ride(Route(1860)) }
}

pub fn fresh_horse(ride: Ride) -> Horse { ride.fresh?.horse else panic("no horse is loose") }

// Whether the mount is within 3 m along the trail of a fresh horse.
pub fn are_level(ride: Ride) -> Bool {
  ride.fresh is some(fresh) and (fresh.horse.along - ride.mount.along).abs() <= 3_000
}

// Rides as the coach advises, in whole frames of ten ticks. Each step on the page is slow, so the
// twin goes first, and the page follows it for as many frames as the aids stayed the same.
pub fn Shadowed.ride_until(edit self, is_there: fn(Ride) -> Bool) {
  while not is_there(@twin) {
    (aids, start) = (coach.advised_aids(@twin), @twin.ticks)
    while not is_there(@twin) and coach.advised_aids(@twin) == aids {
      if @twin.is_delivered() { panic("the ride is over") }
      for _ in 0..10 { @twin.tick(aids) }
    }

    hold(@tab, aids, 20ms * (@twin.ticks - start))
  }

  expect @tab.texts(role(:timer)) == [words.clock(@twin.ticks)]
}

pub fn Shadowed.ride_frames(edit self, count: Int) {
  end = @twin.ticks + 10 * count
  @ride_until(twin => twin.ticks >= end)
}

// Holds just the keys that the hint names, on every tick. The tab needs a frame for each one.
pub fn Shadowed.follow_hints_to(edit self, tick: Int) {
  while @twin.ticks < tick {
    (aids, start) = (aids_named_in(hints.next_move(@twin)), @twin.ticks)
    while @twin.ticks < tick and aids_named_in(hints.next_move(@twin)) == aids { @twin.tick(aids) }
    hold(@tab, aids, 20ms * (@twin.ticks - start))
  }
}

pub fn Shadowed.hold_for(edit self, aids: Aids, frames: Int) {
  for _ in 0..10 * frames { @twin.tick(aids) }
  hold(@tab, aids, 200ms * frames)
}

fn hold(tab: BrowserTab, aids: Aids, time: Duration) {
  keys = [(aids.pace, "left", "right"), (aids.steer, "up", "down"), (aids.stride, "d", "a")]
    .filter(((aid, _, _)) => aid != 0)
    .map(((aid, less, more)) => if aid < 0 { less } else { more })
  for key in keys { tab.key_down(key) }
  wait(time)
  for key in keys { tab.key_up(key) }
}

pub fn Shadowed.step_across(edit self) -> Attempt {
  @tab.press("space")
  @twin.step_across()
}
