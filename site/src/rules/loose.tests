import ./ground { Obstacle }
import ./horse { Aids, Shyness }
import ./samples { sample_horse }

// How many ticks a horse puts up with a rider who holds this far to its side, if under 20 seconds.
fn patience(shyness: Shyness, apart: Int) -> Int? {
  var fresh = Loose(sample_horse(shyness: shyness), 5_000, Ground())
  for tick in 1..=1_000 {
    fresh.run_with(Horse { ..fresh.horse, across: fresh.horse.across + apart }, Ground())
    if fresh.shying > 0 { return tick }
  }

  none
}

test "the shyer a horse is, the less time it gives a rider alongside" {
  expect patience(:steady, 1_200) is none
  expect patience(:shy, 1_200) == 500
  expect patience(:skittish, 1_200) == 334
  expect patience(:skittish, 2_500) is none
}

test "even a steady horse shies if it's leaned on" { expect patience(:steady, 800) == 167 }

test "a horse shies away from the rider" {
  var fresh = Loose(sample_horse(), 5_000, Ground())
  mount = sample_horse(across: 6_000)
  fresh.shy_from(mount)
  for _ in 0..50 { fresh.run_with(mount, Ground()) }
  expect fresh.horse.across == 2_500 and fresh.horse.speed > 14_000
}

test "a loose horse goes round a boulder in its way" {
  var trail = Ground()
  _ = trail.place(Obstacle { kind: :boulder, along: 50_000, across: each(4_000, 5_000, 5_400) }, 0)
  var mount = sample_horse(across: 9_000), fresh = Loose(sample_horse(), 5_000, trail)
  while fresh.horse.along < 90_000 {
    mount.obey(Aids {}, trail)
    fresh.run_with(mount, trail)
    expect fresh.horse.stumbling == 0
  }

  expect fresh.horse.across == 5_000
}

test "a spent horse can still catch a fresh one" {
  var mount = Horse { ..sample_horse(across: 9_000), wind: 0 }
  var fresh = Loose(sample_horse(along: 15_000), 5_000, Ground())
  for _ in 0..500 {
    mount.obey(Aids { pace: 1 }, Ground())
    fresh.run_with(mount, Ground())
  }

  expect mount.along > fresh.horse.along
}

test "a horse that's left in a narrow gap runs through it, and doesn't swerve into either side" {
  var trail = Ground()
  for across in [4_000, 6_200] {
    expect trail.place(Obstacle { kind: :boulder, along: 4_000, across }, 0)
  }

  var spare = Loose(sample_horse(), 0, trail)
  for _ in 0..100 {
    spare.drop_back(trail)
    expect spare.horse.stumbling == 0
  }
}
