import ./horse { Aid }
import ./route { Seed }
import ./samples { fresh_horse }

fn at_first_release() -> Ride {
  var ride = Ride(Route(1))
  while ride.fresh is none { ride.tick(Aids {}) }
  ride
}

// A ride whose mount is a meter to the side of the fresh horse, and in step with it.
fn matched() -> Ride {
  var ride = at_first_release()
  for _ in 0..150 { ride.tick(Aids {}) }
  other = fresh_horse(ride)
  ride.mount = Horse { ..other, number: 0, nature: ride.mount.nature, across: other.across + 1_000 }
  ride
}

test "the groom lets go while the horse is still ahead of the rider" {
  ride = at_first_release()
  expect ride.fresh?.horse.along == 130_000
  expect 113_000 <= ride.mount.along < 113_200
}

test "there's nothing to step onto before the first station" {
  var ride = Ride(Route(1))
  expect ride.step_across() == :ignored
  expect ride == Ride(Route(1))
}

test "a matched rider crosses once, and leaves the old horse loose" {
  var ride = matched()
  expect ride.step_across() == :crossed
  expect ride.step_across() == :ignored
  expect (ride.mount.number, ride.outcomes.size, ride.false_steps) == (1, 1, 0)
  expect ride.spare?.horse.number == 0
}

test "a rider who is out of step takes a false step, and can't try again for a second" {
  var ride = matched()
  ride.mount.phase = (ride.mount.phase + 2_000) % 10_000
  expect ride.step_across() == :false_step
  expect ride.fresh?.shying == 50
  for _ in 0..50 {
    expect ride.step_across() == :ignored
    ride.tick(Aids {})
  }

  expect (ride.mount.number, ride.false_steps, ride.seat) == (0, 1, :steady)
}

// Moves the mount to where a step would succeed, or to where it's only out of step.
fn place_mount(edit ride: Ride, is_matched: Bool) {
  other = fresh_horse(ride)
  ride.mount = Horse {
    ..other,
    number: 0,
    nature: ride.mount.nature,
    across: other.across + 1_000,
    phase: (other.phase + (if is_matched { 0 } else { 5_000 })) % 10_000,
  }
}

fn tick_out_of_step(edit ride: Ride, ticks: Int) {
  for _ in 0..ticks {
    ride.tick(Aids {})
    if ride.fresh is not none { place_mount(edit ride, is_matched: false) }
  }
}

test "a press is forgiven up to 25 ticks after a chance, and leaves no mark on the ride" {
  var ride = matched()
  tick_out_of_step(edit ride, each(1, 25))
  before = copy ride
  expect ride.step_across() == :forgiven
  expect ride == Ride { ..before, pressed_at: before.ticks }
}

test "a press that's 26 ticks after a chance is a false step" {
  var ride = matched()
  tick_out_of_step(edit ride, 26)
  expect ride.step_across() == :false_step
}

test "a forgiven press takes a chance in the next 50 ticks, however often it's repeated" {
  (chance, is_taken) = each((1, true), (50, true), (51, false))
  is_repeated = each(false, true)
  var ride = matched()
  tick_out_of_step(edit ride, 1)
  expect ride.step_across() == :forgiven
  for _ in 1..chance {
    tick_out_of_step(edit ride, 1)
    if is_repeated { expect ride.step_across() == :ignored }
  }

  place_mount(edit ride, is_matched: true)
  ride.tick(Aids {})
  expect (ride.changes_made(), ride.false_steps) == (if is_taken { 1 } else { 0 }, 0)
  expect ride.is_ready() == not is_taken
}

test "once a forgiven press has run out, the next one is a false step" {
  var ride = matched()
  tick_out_of_step(edit ride, 1)
  expect ride.step_across() == :forgiven
  tick_out_of_step(edit ride, 50)
  expect ride.is_press_waiting() and ride.step_across() == :ignored
  tick_out_of_step(edit ride, 1)
  expect not ride.is_press_waiting()
  expect ride.step_across() == :false_step
}

test "a forgiven press is dropped when the horse turns for home, even on a tick with a chance" {
  var ride = matched()
  while ride.mount.along < 439_000 { tick_out_of_step(edit ride, 1) }
  place_mount(edit ride, is_matched: true)
  tick_out_of_step(edit ride, 1)
  expect ride.step_across() == :forgiven
  while ride.mount.along + ride.mount.speed / 50 < 440_000 { tick_out_of_step(edit ride, 1) }
  place_mount(edit ride, is_matched: true)
  ride.tick(Aids {})
  expect ride.spare is some(spare) and can_change(ride.mount, spare.horse)
  expect ride.outcomes == [Outcome.missed] and not ride.is_press_waiting() and ride.false_steps == 0
}

test "a rider who steers into the fresh horse is held off" {
  var ride = matched()
  for _ in 0..40 { ride.tick(Aids { steer: -1 }) }
  expect ride.fresh?.horse.across == ride.mount.across - 900
}

test "a rider who never changes misses every horse, and still delivers" {
  var ride = Ride(Route(1))
  while not ride.is_delivered() { ride.tick(Aids { pace: 1 }) }
  expect ride.outcomes == List.filled(5, Outcome.missed)
  expect ride.mount.number == 0 and ride.stumbles > 0

  delivered = copy ride
  ride.tick(Aids {})
  expect ride == delivered
}

test "each fresh horse runs until the tick that takes the mount to its flag" (
  seed: Seed,
  pace: Aid,
) {
  var ride = Ride(Route(seed))
  for index, flag in [440_000, 820_000, 1_200_000, 1_580_000, 1_960_000] {
    while ride.fresh is none { ride.tick(Aids { pace }) }
    while ride.mount.along < flag {
      expect ride.fresh?.horse.number == index + 1
      ride.tick(Aids { pace })
    }

    expect ride.fresh is none and ride.spare?.horse.number == index + 1
    expect ride.outcomes == List.filled(index + 1, Outcome.missed)
  }
}

test "a ride that starts short of Plum Creek is on Dolly, and has made and missed nothing" {
  ride = Ride.short_of(Route(7), 4)
  expect ride.station()?.name == "Plum Creek" and ride.mount.nature.name == "Dolly"
  expect (ride.mount.along, ride.mount.speed, ride.mount.wind) == (1_590_000, 10_000, 50_000)
  expect ride.changes_made() == 0 and not ride.outcomes.has(:missed)
  expect Ride.short_of(Route(7), 0).mount.nature.name == "Quill"
}

test "a rider who starts short of a station, and holds no key, goes 30 m without a stumble" {
  route = Route(each(1..=100))
  for index, station in route.stations {
    var ride = Ride.short_of(route, index)
    while ride.mount.along < station.along - 30_000 { ride.tick(Aids {}) }
    expect ride.stumbles == 0
  }
}
