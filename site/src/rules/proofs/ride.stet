part of ride

pub type Move = press | tick(Aids)

// However the rider goes on from a tick on which the hint says "Step across!", no press in the next
// half second is a false step. Nothing calls this, which is only here to be proved.
pub fn false_steps_just_after_hint(take ride: Ride, moves: [Move]) -> Int {
  proved require ride.is_ready()
  claim result == 0

  (chance, false_steps) = (ride.ticks, ride.false_steps)
  for move in moves {
    invariant chance <= ride.ticks <= chance + 25 and ride.false_steps == false_steps

    // The chance is still there, or is remembered, or was taken in a leap that lasts longer.
    invariant ride.is_ready()
      or (ride.ready_at is some(at) and at >= chance)
      or (ride.seat is :stepping(left) and ride.ticks + left > chance + 25)

    match move {
      :press => _ = ride.step_across()
      :tick(aids) => if ride.ticks < chance + 25 { ride.tick(aids) }
    }
  }

  ride.false_steps - false_steps
}
