import random
import ./horse { Nature, Phase, Speed, StrideLength }
import ./route { Route, Seed }
import ./samples { sample_horse }

// For the page tests, which turn these into keys.
pub fn advised_aids(ride: Ride) -> Aids { aids_for(advise_anywhere(ride)) }

test "the coach mends distance first, then speed, then stride" {
  mount = sample_horse()
  expect advise(mount, sample_horse(along: 9_000, phase: 3_000)) == :urge
  expect advise(mount, sample_horse(along: -9_000)) == :rein
  expect advise(mount, sample_horse(along: 3_000, speed: 8_000)) == :hold
  expect advise(mount, sample_horse(across: 1_000)) == :steer_up
  expect advise(mount, sample_horse(across: 9_000)) == :steer_down
  expect advise(mount, sample_horse(speed: 12_000, phase: 3_000)) == :urge
  expect advise(mount, sample_horse(phase: 3_000)) == :shorten
  expect advise(mount, sample_horse(phase: 7_000)) == :lengthen
}

fn striding(stride: StrideLength, speed: Speed, phase: Phase) -> Horse {
  runner = sample_horse(speed: speed, phase: phase)
  Horse { ..runner, nature: Nature { ..runner.nature, stride } }
}

// How long it takes to get in step while holding what this advice asks for, if under ten seconds.
fn ticks_to_fall_in(take mount: Horse, take fresh: Horse, advice: Advice) -> Int? {
  for tick in 0..500 {
    reading = reading_of(mount, fresh)
    if reading.gap.meets(reading.limits, :stride) { return tick }
    mount.obey(aids_for(advice), Ground())
    fresh.run(fresh.nature.stride, Ground())
  }

  none
}

test "a mount that's ahead in its stride, and can't slow its beat enough, is told to quicken it" {
  (mount, fresh) = (striding(6_000, 10_700, 2_000), striding(6_500, 10_200, 0))
  expect ticks_to_fall_in(mount, fresh, :lengthen) is none
  expect advise(mount, fresh) == :shorten
}

test "the coach asks for whichever stride gets the horses in step sooner" (seed: u16) {
  var rng = random.new(seed)
  for _ in 0..10 {
    speed = rng.between(8_500, 12_000)
    fresh = striding(rng.between(6_000, 6_700), speed, rng.below(10_000))
    mount =
      striding(rng.between(6_000, 6_700), speed + rng.between(-1_100, 1_100), rng.below(10_000))
    quickest = [Advice.lengthen, Advice.shorten]
        .filter_map(advice => ticks_to_fall_in(mount, fresh, advice))
        .min()
      else panic("neither stride gets them in step")

    expect ticks_to_fall_in(mount, fresh, advise(mount, fresh)) == quickest
  }
}

// The ride behind the title has to make every change and be on time, with no loose horse stumbling.
fn expect_good_demonstration(seed: Seed) {
  var ride = Ride(Route(seed))
  while not ride.is_delivered() {
    autopilot(edit ride)
    expect (ride.fresh?.horse.stumbling else 0, ride.spare?.horse.stumbling else 0) == (0, 0)
  }

  expect (ride.mount.number, ride.false_steps) == (5, 0)
  expect not ride.outcomes.has(:missed) and ride.ticks <= route.due_ticks
}

test "following the coach makes every change on any route" (seed: Seed) {
  expect_good_demonstration(seed)
}

test "the autopilot makes the change when both horses want the same way past an obstacle" {
  expect_good_demonstration(each(150, 335, 528))
}

test "the autopilot makes every change, on time, on the routes that are hardest for it" {
  expect_good_demonstration(each(46, 201, 579, 1_498, 1_781, 3_525, 4_209, 4_401, 4_473, 5_486))
}

fn expect_no_fresh_horse_stumbles(seed: Seed) {
  var ride = Ride(Route(seed)), rng = random.new(seed), steer = 0
  while not ride.is_delivered() {
    if rng.chance(0.05) { steer = rng.between(-1, 1) }
    if rng.chance(0.01) { _ = ride.step_across() }
    pace = ride.fresh.map(fresh => aids_for(advise(ride.mount, fresh.horse)).pace) else 1
    ride.tick(Aids { pace, steer })
    expect (ride.fresh?.horse.stumbling else 0) == 0
  }
}

// That a loose horse dodges whatever it can is proved. This checks that a fresh one always can.
test "no fresh horse hits an obstacle, however it's chased and startled" (seed: Seed) {
  expect_no_fresh_horse_stumbles(seed)
}

// Drawn routes seldom have a chase as hard as these, which guard a fresh horse's looking ahead.
test "no fresh horse hits an obstacle in the chases where it has to dodge" {
  expect_no_fresh_horse_stumbles(each(3_754, 3_809, 4_763, 6_617))
}

// One tick of a rider who never steers round an obstacle, and steps off only when headed for one.
fn ride_recklessly(edit ride: Ride) {
  (advice, mount) = (advise_anywhere(ride), ride.mount)
  is_in_trouble = advice == :step and ride.route.ground.placed.any(one => {
    0 < one.obstacle.along - mount.along < 15_000 and one.obstacle.blocks(mount.across)
  })

  if is_in_trouble { _ = ride.step_across() }
  ride.tick(aids_for(advice))
}

test "a horse that's left behind hits only what it was left too near to dodge" (seed: Seed) {
  set_time_limit(2m)
  is_reckless = each(false, true)
  var ride = Ride(Route(seed))
  while not ride.is_delivered() {
    if is_reckless { ride_recklessly(edit ride) } else { autopilot(edit ride) }
    spare = ride.spare else continue
    if ride.outcomes.last() is some(:changed(crossing))
        and spare.horse.stumbling == horse.stumble_ticks {
      expect spare.horse.along - crossing.from.along < 12_000
      expect not loose.could_dodge(ride.route.ground, crossing.from, spare.horse.along)
    } else {
      // One that turned for home was never ridden, so it has no excuse.
      expect spare.horse.stumbling < horse.stumble_ticks
    }
  }
}

test "good riding is on time, and riding one horse all the way is late" (seed: Seed) {
  set_time_limit(2m)
  var good = Ride(Route(seed)), stubborn = Ride(Route(seed))
  for _ in 0..route.due_ticks {
    autopilot(edit good)
    stubborn.tick(Aids { pace: 1 })
  }

  expect good.is_delivered() and not stubborn.is_delivered()
}

// How a ride ended: its ticks, stumbles and false steps, the tick of each change, and the last
// line.
fn summary(ride: Ride) -> Text {
  changes = ride.outcomes.map(outcome => match outcome {
    :changed(crossing) => "{crossing.ticks}"
    :missed => "missed"
    :skipped => "skipped"
  })

  "{ride.ticks} {ride.stumbles} {ride.false_steps} [{changes.join(" ")}] {ride.mount.across}"
}

// The times in a logbook can be compared only while these figures stay as they are.
test "the same keys at the same moments always give the same ride" {
  var guided = Ride(Route(7)), erratic = Ride(Route(42)), rng = random.new(1), aids = Aids {}
  while not guided.is_delivered() { autopilot(edit guided) }
  while not erratic.is_delivered() {
    if rng.chance(0.05) {
      aids = Aids {
        pace: rng.between(-1, 1),
        steer: rng.between(-1, 1),
        stride: rng.between(-1, 1),
      }
    }

    if rng.chance(0.01) { _ = erratic.step_across() }
    erratic.tick(aids)
  }

  expect summary(guided) == "7140 0 0 [777 2157 3442 4843 6131] 9032"
  expect summary(erratic) == "11886 14 62 [missed missed missed missed missed] 189"
}
