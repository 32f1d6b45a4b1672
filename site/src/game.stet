// The state of the page, and the clock that moves the ride on.
import ./rules/coach
import ./rules/horse { ticks_per_second }
import ./rules/ride { Ride }
import ./rules/route { Route }

pub var ride = Ride(Route(1860))

// The part of a tick that has passed since the last one. The rules move in whole ticks, so a ride
// is the same at any frame rate.
pub var part_tick = 0.0

pub fn advance(seconds: F64) {
  @part_tick += seconds * F64(ticks_per_second)
  while @part_tick >= 1.0 {
    @part_tick -= 1.0
    coach.autopilot(edit @ride)
  }
}
