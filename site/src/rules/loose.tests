import random
import ./ground { Kind, Obstacle }
import ./horse { Aid, Aids, Shyness }
import ./route { Route, Seed }
import ./samples { boulders, sample_horse }

// How many ticks a horse puts up with a rider who holds this far to its side, if under 20 seconds.
fn patience(shyness: Shyness, apart: Int) -> Int? {
  var fresh = Loose(sample_horse(shyness: shyness), 5_000, Ground())
  for tick in 1..=1_000 {
    fresh.run_with(Horse { ..fresh.horse, across: fresh.horse.across + apart }, Ground())
    if fresh.shying > 0 { return tick }
  }

  none
}

test "the shyer a horse is, the less time it gives a rider alongside" {
  expect patience(:steady, 1_200) is none
  expect patience(:shy, 1_200) == 500
  expect patience(:skittish, 1_200) == 334
  expect patience(:skittish, 2_500) is none
}

test "even a steady horse shies if it's leaned on" { expect patience(:steady, 800) == 167 }

test "a horse shies away from the rider" {
  var fresh = Loose(sample_horse(), 5_000, Ground())
  mount = sample_horse(across: 6_000)
  fresh.shy_from(mount)
  for _ in 0..50 { fresh.run_with(mount, Ground()) }
  expect fresh.horse.across == 2_500 and fresh.horse.speed > 14_000
}

test "a loose horse goes round a boulder in its way" {
  trail = boulders([(50_000, each(4_000, 5_000, 5_400))], way_past: 0)
  var mount = sample_horse(across: 9_000), fresh = Loose(sample_horse(), 5_000, trail)
  while fresh.horse.along < 90_000 {
    mount.obey(Aids {}, trail)
    fresh.run_with(mount, trail)
    expect fresh.horse.stumbling == 0
  }

  expect fresh.horse.across == 5_000
}

test "a spent horse can still catch a fresh one" {
  var mount = Horse { ..sample_horse(across: 9_000), wind: 0 }
  var fresh = Loose(sample_horse(along: 15_000), 5_000, Ground())
  for _ in 0..500 {
    mount.obey(Aids { pace: 1 }, Ground())
    fresh.run_with(mount, Ground())
  }

  expect mount.along > fresh.horse.along
}

test "a horse that's left in a narrow gap runs through it, and doesn't swerve into either side" {
  trail = boulders([(4_000, 4_000), (4_000, 6_200)], way_past: 0)
  var spare = Loose(sample_horse(), 0, trail)
  for _ in 0..100 {
    spare.drop_back(trail)
    expect spare.horse.stumbling == 0
  }
}

// Lets a horse drop back for as far as it could see when it was left.
fn stumbles_when_left(trail: Ground, left: Horse, wish: Int) -> Bool {
  var spare = Loose(left, wish, trail)
  while spare.horse.along <= left.along + 34_000 {
    if spare.horse.stumbling > 0 { return true }
    spare.drop_back(trail)
  }

  false
}

test "a horse that's heading for a thorn turns away, though it has to cross a stump's path" {
  trail = Route(156).ground
  left = sample_horse(along: 372_480, across: 4_479, speed: 10_949)
  expect not stumbles_when_left(trail, left, 10_000)

  // It waits for one tick, after which the thorn is within 12 m too.
  var spare = Loose(left, 10_000, trail)
  for _ in 0..20 { spare.drop_back(trail) }
  expect spare.horse.across == 4_479 - 19 * 72
}

test "a horse that has steered into a thorn's path doesn't wait there" {
  left = sample_horse(along: 298_375, across: 458, speed: 11_000)
  expect not stumbles_when_left(Route(1).ground, left, 0)
}

// Whether a rider who stays on, reining in and steering one way, gets this horse through unhurt.
fn rider_gets_clear(trail: Ground, left: Horse, steer: Aid) -> Bool {
  var mount = copy left
  while mount.along <= left.along + 10_000 {
    mount.obey(Aids { pace: -1, steer }, trail)
    if mount.stumbling > 0 { return false }
  }

  true
}

test "a horse that's left in the middle of a swerve finishes it" {
  (seed, along, across, speed) = each(
    (4_202, 196_720, 3_600, 12_580),
    (5_250, 577_190, 2_600, 12_294),
    (7_132, 195_105, 4_100, 12_560),
  )

  trail = Route(seed).ground
  left = Horse { ..sample_horse(along: along, across: across, speed: speed), drift: 72 }
  expect rider_gets_clear(trail, left, 1)
  expect not stumbles_when_left(trail, left, 0)
}

test "a loose horse clears whatever a rider could have reined and steered it round" (
  kind: Kind,
  seed: u16,
) {
  var trail = Ground(), rng = random.new(seed)
  expect trail.place(Obstacle { kind, along: rng.between(2_100, 6_000), across: 5_000 }, 0)
  (steer, speed) = (each(-1, 1), rng.between(7_000, 17_000))

  // This is the closest shave that a rider can manage, with the horse already turning.
  var left = Horse { ..sample_horse(speed: speed), drift: steer * horse.swerve }
  while not rider_gets_clear(trail, left, steer) { left.across += steer * 10 }
  expect not stumbles_when_left(trail, left, rng.below(2) * 10_000)
}

// A plain model, which tries every way of steering a horse that's pulling up. It marks each
// millimeter across the trail that the horse could have reached without a stumble.
pub fn could_dodge(trail: Ground, left: Horse, until: Int) -> Bool {
  nearby = trail.placed.filter(one => left.along - 5_000 < one.obstacle.along < until + 5_000)
  var reached = List.filled_by(10_001, across => across == left.across)
  var along = left.along, speed: Int = left.speed
  while reached.has(true) {
    speed = max(speed - 70, 1_500)
    along += speed / 50
    if along > until or nearby.all(one => one.obstacle.along < along - 2_000) { return true }
    reached = after_one_step(reached)
    for one in nearby {
      if not one.obstacle.trips(along, one.obstacle.across) { continue }
      for across in 0..=10_000 {
        if one.obstacle.trips(along, across) { reached[across] = false }
      }
    }
  }

  false
}

fn after_one_step(reached: [Bool]) -> List<Bool> {
  var next = List.filled(reached.size, false), marked_to = 0
  for from, is_reached in reached {
    if not is_reached { continue }
    for to in max(from - 72, marked_to)..min(from + 73, reached.size) { next[to] = true }
    marked_to = from + 73
  }

  next
}

test "a horse that's left just short of an obstacle stumbles only if no steering could save it" (
  seed: Seed,
) {
  set_time_limit(2m)
  trail = Route(seed).ground
  var rng = random.new(seed)
  for _ in 0..3 {
    obstacle = trail.placed[rng.below(trail.placed.size)].obstacle
    left = sample_horse(
      along: obstacle.along - rng.between(2_000, 9_000),
      across: (obstacle.across + rng.between(-1_500, 1_500)).clamp(0, 10_000),
      speed: rng.between(7_000, 17_000),
    )

    stumbles = stumbles_when_left(trail, left, rng.below(2) * 10_000)
    expect stumbles == not could_dodge(trail, left, left.along + 34_000)
  }
}

test "a fresh horse holds back if running on would leave it no room to turn" {
  trail = boulders([(4_486, 5_000)], way_past: 0)
  mount = sample_horse(across: 9_000)
  var fresh = Loose(sample_horse(speed: 10_070), 5_000, trail)
  fresh.run_with(mount, trail)
  expect fresh.horse.speed == 10_000
  for _ in 0..100 {
    fresh.run_with(mount, trail)
    expect fresh.horse.stumbling == 0
  }
}
