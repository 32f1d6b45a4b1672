import ./coach
import ./horse { Aids }

// Rides one try to its card, as the page does. The rider may step, and then gives the tick's aids.
pub fn ride_try(edit tries: Practice, rider: fn(edit Ride) -> Aids) -> Ride {
  var ride = tries.begin()
  while not tries.is_over(ride) {
    aids = rider(edit ride)
    tries.note(ride)
    ride.tick(aids)
    tries.note_tick(ride)
  }

  ride
}

fn as_coached(edit ride: Ride) -> Aids {
  if ride.is_ready() { _ = ride.step_across() }
  coach.advised_aids(ride)
}

test "the gauge to work on is the one that was green least, and a tie goes to the earlier" {
  expect Green { distance: 60, speed: 50, stride: 40 }.weakest() == :stride
  expect Green { distance: 60, speed: 40, stride: 40 }.weakest() == :speed
  expect Green { distance: 40, speed: 60, stride: 40 }.weakest() == :distance
  expect Green {}.weakest() == :distance

  // 66 ticks and 69 both read 1.4 s, and 65 reads 1.3 s.
  expect Green { distance: 69, speed: 66, stride: 90 }.weakest() == :distance
  expect Green { distance: 69, speed: 65, stride: 90 }.weakest() == :speed
}

test "the leap plays out after a good step, and adds nothing to the score" {
  var tries = Practice(standard_starts(Route(7)), 4)
  ride = ride_try(edit tries, (edit ride) => as_coached(edit ride))
  some(:changed(crossing)) = tries.score.outcome else panic("the change was missed")
  expect ride.outcomes.last() == :changed(crossing)
  expect tries.score.ticks == crossing.ticks and ride.ticks == crossing.ticks + 26
  expect tries.score.green.together == 1 and not ride.is_delivered()
}

test "the count is of finished tries at one station, and starts afresh at the next" {
  var tries = Practice(standard_starts(Route(7)), 3)
  _ = ride_try(edit tries, (edit ride) => as_coached(edit ride))

  // This try is given up at once.
  _ = tries.begin()
  _ = ride_try(edit tries, (edit _) => Aids {})
  expect tries.score.outcome == :missed and (tries.made, tries.finished) == (1, 2)

  last = tries.next() else panic("there's a fifth station")
  expect (last.station, last.made, last.finished) == (4, 0, 0) and last.next() is none
}
