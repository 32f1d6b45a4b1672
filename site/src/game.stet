// The state of the page, and the clock that moves the ride on.
import ./controls
import ./rules/coach
import ./rules/horse { ticks_per_second }
import ./rules/ride { Ride }
import ./rules/route { Route }

// Behind the title, the autopilot shows how it's done.
pub type Phase = title | riding | paused | delivered

pub var phase = Phase.title
pub var ride = Ride(Route(1860))

// The part of a tick that has passed since the last one. The rules move in whole ticks, so a ride
// is the same at any frame rate.
pub var part_tick = 0.0

pub fn start() {
  @ride = Ride(@ride.route)
  @part_tick = 0.0
  enter(:riding)
}

pub fn show_title() {
  @ride = Ride(@ride.route)
  enter(:title)
}

pub fn pause() {
  if @phase == :riding { enter(:paused) }
}

pub fn resume() {
  if @phase == :paused { enter(:riding) }
}

// A key that's let go in a dialog or in another window is never heard, so none stays held.
fn enter(next: Phase) {
  @phase = next
  controls.release_all()
}

task pause_when_left {
  loop {
    await Window.wait_for(["blur", "visibilitychange"])
    pause()
  }
}

pub fn step_across() {
  if @phase == :riding { _ = @ride.step_across() }
}

pub fn advance(seconds: F64) {
  if @phase is :paused | :delivered { return }
  @part_tick += seconds * F64(ticks_per_second)
  while @part_tick >= 1.0 {
    @part_tick -= 1.0
    if @phase == :title { coach.autopilot(edit @ride) } else { @ride.tick(controls.aids) }
  }

  if not @ride.is_delivered() { return }
  if @phase == :title { show_title() } else { enter(:delivered) }
}
