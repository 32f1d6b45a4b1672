import random
import ./ground { Across }
import ./route { Route, Seed }
import ./samples { sample_horse }

fn boulders(along: Int, places: [Across]) -> Ground {
  var laid = Ground()
  for across in places {
    expect laid.place(Obstacle { kind: :boulder, along, across }, 16)
  }

  laid
}

fn way_from(across: Across, ground: Ground, fresh: Horse? = none) -> Way? {
  warning(ground, sample_horse(across: across), fresh)?.way
}

test "the way round is by the nearer side, and the warning ends at the edge of the path" {
  ground = boulders(20_000, [5_000])
  expect [4_050, 4_051, 4_900, 5_100, 5_949, 5_950].map(across => way_from(across, ground)) == [
    none,
    some(Way.steer_up),
    some(Way.steer_up),
    some(Way.steer_down),
    some(Way.steer_down),
    none,
  ]
}

test "the way round isn't off the trail, or through a gap that's easy to overshoot" {
  expect way_from(200, boulders(20_000, [900])) == Way.steer_down
  expect way_from(4_800, boulders(20_000, [5_000, 2_500])) == Way.steer_down
}

test "a mount that's drifting into an obstacle's path is warned before it's there" {
  ground = boulders(20_000, [5_000])
  expect warning(ground, Horse { ..sample_horse(across: 3_799), drift: 72 }, none) is not none
  expect warning(ground, Horse { ..sample_horse(across: 3_798), drift: 72 }, none) is none
}

test "with the fresh horse in the way, the rider goes round the other side, or else reins in" {
  expect way_from(4_800, boulders(20_000, [5_000]), sample_horse(across: 3_500)) == Way.steer_down
  ground = boulders(20_000, [900])
  expect way_from(1_500, ground, sample_horse(across: 2_500)) == Way.rein
  expect way_from(1_500, ground, sample_horse(along: 5_000, across: 2_500)) == Way.steer_down
}

test "alone, doing as the warnings say gets past every clump, from any line" (seed: Seed) {
  var rng = random.new(seed)
  ground = Route(seed).ground
  for one in ground.placed {
    start = one.obstacle.along - sight
    if not ground.visible_from(start - 1).is_empty() { continue }
    (across, speed) = (rng.between(0, trail_width), rng.between(lope, 17_000))
    var mount = sample_horse(along: start, across: across, speed: speed)
    while mount.along < one.obstacle.along + 8_000 {
      steer = match warning(ground, mount, none)?.way {
        some(:steer_up) => -1
        some(:steer_down) => 1
        else => 0
      }

      mount.obey(Aids { steer }, ground)
      expect mount.stumbling == 0
    }
  }
}
