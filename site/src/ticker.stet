// Turns the time between frames into whole ticks, so that a ride is the same at any frame rate.

// The part of a tick that has passed since the last one.
pub var part_tick = 0.0

pub fn reset() { @part_tick = 0.0 }

// Lets this much time pass, and returns how many ticks have come due.
pub fn pass(ticks: F64) -> Int {
  @part_tick += ticks
  var due = 0
  while @part_tick >= 1.0 {
    @part_tick -= 1.0
    due += 1
  }

  due
}
