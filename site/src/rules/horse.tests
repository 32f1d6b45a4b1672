import ./ground { Obstacle }
import ./samples { boulders, sample_horse }

fn ridden(ticks: Int, aids: Aids, trail: Ground = Ground()) -> Horse {
  var mount = sample_horse()
  for _ in 0..ticks { mount.obey(aids, trail) }
  mount
}

test "left alone, a horse holds its speed and leaves four prints in a stride" {
  mount = ridden(50, Aids {})
  expect (mount.along, mount.speed, mount.phase, mount.prints.size) == (10_000, 10_000, 0, 8)
}

test "urging reaches the horse's best speed, and reining stops at a lope" {
  expect ridden(150, Aids { pace: 1 }).speed == 16_000
  expect ridden(500, Aids { pace: -1 }).speed == 7_000
}

test "a horse that's ridden flat out fades to an easy gallop" {
  mount = ridden(5_000, Aids { pace: 1 })
  expect (mount.wind, mount.speed) == (0, 10_000)
  expect ridden(500, Aids {}).wind > 90_000
  expect ridden(500, Aids { pace: 1 }).wind < 65_000
}

test "a shorter stride has a quicker beat at the same speed, and a longer one a slower" {
  (short, long) = (ridden(10, Aids { stride: -1 }), ridden(10, Aids { stride: 1 }))
  expect short.along == long.along
  expect (short.phase, ridden(10, Aids {}).phase, long.phase) == (4_590, 4_000, 3_530)
}

test "steering stops at the trail's edges" {
  expect ridden(200, Aids { steer: -1 }).across == 0
  expect ridden(200, Aids { steer: 1 }).across == 10_000
}

test "a horse that's ridden over a boulder stumbles, and loses speed and wind" {
  trail = boulders([(4_000, 5_000)], way_past: 0)
  expect ridden(10, Aids {}, trail).stumbling == 0
  mount = ridden(11, Aids {}, trail)
  expect (mount.stumbling, mount.speed, mount.wind / 1_000) == (30, 7_000, 89)
}
