import random
import ./coach
import ./horse { Aids }
import ./route { Seed }

// Rides one try to its card, as the page does. The rider may step, and then gives the tick's aids.
pub fn ride_try(edit tries: Practice, rider: fn(edit Ride) -> Aids) -> Ride {
  var ride = tries.begin()
  while not tries.is_over(ride) {
    aids = rider(edit ride)
    tries.update_score(ride)
    ride.tick(aids)
    tries.count_tick(ride)
  }

  ride
}

fn as_coached(edit ride: Ride) -> Aids {
  if ride.is_ready() { _ = ride.step_across() }
  coach.advised_aids(ride)
}

test "the gauge to work on is the one that was green least, and a tie goes to the earlier" {
  expect Green { distance: 60, speed: 50, stride: 40 }.weakest() == :stride
  expect Green { distance: 60, speed: 40, stride: 40 }.weakest() == :speed
  expect Green { distance: 40, speed: 60, stride: 40 }.weakest() == :distance
  expect Green {}.weakest() == :distance

  // 66 ticks and 69 both read 1.4 s, and 65 reads 1.3 s.
  expect Green { distance: 69, speed: 66, stride: 90 }.weakest() == :distance
  expect Green { distance: 69, speed: 65, stride: 90 }.weakest() == :speed
}

test "the leap plays out after a good step, and adds nothing to the score" {
  var tries = Practice(standard_starts(Route(7)), 4)
  ride = ride_try(edit tries, (edit ride) => as_coached(edit ride))
  some(:changed(crossing)) = tries.score.outcome else panic("the change was missed")
  expect ride.outcomes.last() == :changed(crossing)
  expect tries.score.ticks == crossing.ticks and ride.ticks == crossing.ticks + 26
  expect tries.score.green.together == 1 and not ride.is_delivered()
}

test "the count is of finished tries at one station, and starts afresh at the next" {
  var tries = Practice(standard_starts(Route(7)), 3)
  _ = ride_try(edit tries, (edit ride) => as_coached(edit ride))

  // This try is given up at once.
  _ = tries.begin()
  _ = ride_try(edit tries, (edit _) => Aids {})
  expect tries.score.outcome == :missed and (tries.made, tries.finished) == (1, 2)

  last = tries.next() else panic("there's a fifth station")
  expect (last.station, last.made, last.finished) == (4, 0, 0) and last.next() is none
}

test "a try at Mud Wells that only urges scores its own time, stumbles and green ticks" {
  var ride = Ride(Route(7)), starts = List<Ride>()
  while not ride.is_delivered() {
    ride.tick(Aids { pace: 1 })
    keep_approach(edit starts, ride)
  }

  var tries = Practice(starts, 2)
  _ = ride_try(edit tries, (edit _) => Aids { pace: 1 })
  expect tries.score.green == Green { distance: 69, speed: 1_040, stride: 505, together: 0 }
  expect (tries.score.false_steps, tries.score.stumbles, in_tenths(tries.score.ticks))
    == (0, 3, 376)
}

data Keys { steps: Bool, aids: Aids }

// A rider who mostly follows the coach, but has whims, lets chances go, presses just after them and
// takes false steps.
fn erratic_keys(seed: Seed) -> List<Keys> {
  var ride = Ride(Route(seed)), rng = random.new(seed), whim: Aids? = none, keys = List<Keys>()
  var last_chance = -100
  while not ride.is_delivered() {
    if rng.chance(0.02) {
      whim = if rng.chance(0.2) {
        Aids { pace: rng.between(-1, 1), steer: rng.between(-1, 1) }
      } else {
        none
      }
    }

    if ride.is_ready() { last_chance = ride.ticks }
    steps = rng.chance(if ride.ticks - last_chance <= 30 { 0.05 } else { 0.003 })
    if steps { _ = ride.step_across() }
    aids = whim else coach.advised_aids(ride)
    ride.tick(aids)
    keys.push(Keys { steps, aids })
  }

  keys
}

// What a plain look at a whole ride says that a try at this station should come to.
fn score_within_ride(seed: Seed, keys: [Keys], station: Size) -> Score {
  var ride = Ride(Route(seed)), score = Score {}
  for key in keys {
    is_counted = ride.mount.along >= 70_000 + 380_000 * station
    if key.steps and ride.step_across() == :false_step and is_counted { score.false_steps += 1 }
    if ride.outcomes.size > station { break }
    ride.tick(key.aids)
    if not is_counted { continue }
    score.ticks += 1
    if ride.mount.stumbling == 30 { score.stumbles += 1 }
    met = if ride.outcomes.size > station {
      // A forgiven press crosses on three greens, and a miss has none.
      [ride.outcomes[station] != :missed; 3]
    } else {
      Reading { gap, limits } = ride.reading() else continue
      [gap.distance <= limits.distance, gap.speed <= limits.speed, gap.stride <= limits.stride]
    }

    if met[0] { score.green.distance += 1 }
    if met[1] { score.green.speed += 1 }
    if met[2] { score.green.stride += 1 }
    if not met.has(false) { score.green.together += 1 }
  }

  score.outcome = match ride.outcomes[station] {
    :changed(crossing) => Outcome.changed(Crossing { ..crossing, ticks: score.ticks })
    else => ride.outcomes[station]
  }

  score
}

test "a try that's given a ride's keys on the same ticks ends as that station did" (seed: Seed) {
  set_time_limit(3m)
  keys = erratic_keys(seed)
  var ride = Ride(Route(seed)), starts = List<Ride>()
  for key in keys {
    if key.steps { _ = ride.step_across() }
    ride.tick(key.aids)
    keep_approach(edit starts, ride)
  }

  expect starts.size == 5
  for station in 0..5 {
    var tries = Practice(starts, station)
    _ = ride_try(edit tries, (edit again) => {
      key = keys[again.ticks]
      if key.steps { _ = again.step_across() }
      key.aids
    })

    expect tries.score == score_within_ride(seed, keys, station)
  }
}
