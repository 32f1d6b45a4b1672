import ./samples { boulders }

fn boulder(along: Int, across: Across) -> Obstacle { Obstacle { kind: :boulder, along, across } }

fn one_boulder() -> Ground { boulders([(50_000, 5_000)], way_past: 0) }

test "on empty ground a horse picks the line nearest its wish" {
  expect across_of(Ground().pick_line(0, 5_000, 7_100)) == 7_000
  expect across_of(Ground().pick_line(0, 5_000, -4_000)) == 1_000
}

test "a horse leaves its line once it sees a boulder, and returns when it's past" {
  ground = one_boulder()
  expect across_of(ground.pick_line(13_999, 5_100, 5_000)) == 5_000
  expect across_of(ground.pick_line(14_000, 5_100, 5_000)) == 6_500
  expect across_of(ground.pick_line(52_500, 6_500, 5_000)) == 6_500
  expect across_of(ground.pick_line(52_501, 6_500, 5_000)) == 5_000
}

test "a horse doesn't cut in front of a boulder to get its wish" {
  expect across_of(one_boulder().pick_line(45_000, 7_000, 1_000)) == 6_500
}

test "a horse that's hemmed in takes the shortest way out" {
  ground = boulders([(30_000, 2_000)])
  expect across_of(ground.pick_line(0, 1_000, 9_000)) == 3_500
}

test "an obstacle that would close a way past is left out" {
  var ground = one_boulder()
  expect not ground.place(boulder(60_000, 1_000), 16)
  expect not ground.place(boulder(60_000, 9_000), 8)
  expect not ground.place(boulder(200_000, 1_000), 0)
  expect ground.place(boulder(100_000, 1_000), 16)
  expect ground.placed.size == 2
}

test "a boulder trips only a horse that runs over it" {
  ground = one_boulder()
  expect ground.trips(49_000, 5_900)
  expect not ground.trips(49_000, 6_000) and not ground.trips(47_000, 5_000)
}
