import random { Rng }
import ./ground { Across, Kind }
import ./horse { Nature, Speed }
import ./route { Route, Seed }
import ./samples { boulders, sample_horse }

fn way_from(across: Across, ground: Ground, fresh: Horse? = none) -> Way? {
  warning(ground, sample_horse(across: across), fresh)?.way
}

test "the way round is by the nearer side, and the warning ends at the edge of the path" {
  ground = boulders([(20_000, 5_000)])
  expect [4_050, 4_051, 4_900, 5_100, 5_949, 5_950].map(across => way_from(across, ground)) == [
    none,
    some(Way.steer_up),
    some(Way.steer_up),
    some(Way.steer_down),
    some(Way.steer_down),
    none,
  ]
}

test "the way round isn't off the trail, or through a gap that's easy to overshoot" {
  expect way_from(200, boulders([(20_000, 900)])) == Way.steer_down
  expect way_from(4_800, boulders([(20_000, 5_000), (20_000, 2_500)])) == Way.steer_down
}

test "a mount that's drifting into an obstacle's path is warned before it's there" {
  ground = boulders([(20_000, 5_000)])
  expect warning(ground, Horse { ..sample_horse(across: 3_799), drift: 72 }, none) is not none
  expect warning(ground, Horse { ..sample_horse(across: 3_798), drift: 72 }, none) is none
}

test "with the fresh horse in the way, the rider goes round the other side, or else reins in" {
  expect way_from(4_800, boulders([(20_000, 5_000)]), sample_horse(across: 3_500)) == Way.steer_down
  ground = boulders([(20_000, 900)])
  expect way_from(1_500, ground, sample_horse(across: 2_500)) == Way.rein
  expect way_from(1_500, ground, sample_horse(along: 5_000, across: 2_500)) == Way.steer_down
}

fn aids_for(way: Way) -> Aids {
  match way {
    :steer_up => Aids { steer: -1 }
    :steer_down => Aids { steer: 1 }
    :rein => Aids { pace: -1 }
    :rein_and_steer_up => Aids { pace: -1, steer: -1 }
    :rein_and_steer_down => Aids { pace: -1, steer: 1 }
  }
}

// Where each clump begins.
fn clumps(ground: Ground) -> List<Int> {
  ground.placed
    .map(one => one.obstacle.along)
    .filter(along => ground.visible_from(along - sight - 1).is_empty())
}

// No route has a faster horse than this.
const top_speed = 17_000

fn coming_up_to(clump: Int, across: Across, speed: Speed) -> Horse {
  mount = sample_horse(along: clump - 36_000, across: across, speed: speed)
  Horse { ..mount, nature: Nature { ..mount.nature, best_speed: top_speed } }
}

// Rides past the clump that's 36 m ahead, or until a stumble. When no way is named, the rider
// either holds the pace or urges on as the other hints would say.
fn ride_past(ground: Ground, take mount: Horse, urges: Bool, way_for: fn(Horse) -> Way?) -> Horse {
  end = mount.along + 44_000
  while mount.along < end and mount.stumbling == 0 {
    pace = if urges and mount.speed < mount.top_speed() - 500 { 1 } else { 0 }
    mount.obey(way_for(mount).map(aids_for) else Aids { pace }, ground)
  }

  mount
}

fn ride_by_warnings(ground: Ground, mount: Horse, urges: Bool) -> Horse {
  ride_past(ground, mount, urges, runner => warning(ground, runner, none)?.way)
}

test "alone, doing as the warnings say gets past every clump, from any line" (seed: Seed) {
  var rng = random.new(seed)
  ground = Route(seed).ground
  for clump in clumps(ground) {
    mount = coming_up_to(clump, rng.between(0, trail_width), rng.between(lope, top_speed))
    expect ride_by_warnings(ground, mount, urges: false).stumbling == 0
  }
}

// Route 6008 has the clump that needs the earliest warning.
test "the warnings get a fast rider past the widest clumps, from either edge" {
  set_time_limit(2m)
  ground = Route(each(12, 30, 481, 6_008)).ground
  (across, speed, urges) = (each(0, trail_width), each(15_000, top_speed), each(false, true))
  for clump in clumps(ground) {
    expect ride_by_warnings(ground, coming_up_to(clump, across, speed), urges).stumbling == 0
  }
}

// A clump that's harder than a route's usually are. Up to seven obstacles lie within 6 m from 50 m
// on, in a wall from one edge that has narrow gaps or none, and leave the way past at the other.
fn wall(edit rng: Rng) -> Ground {
  var laid = Ground(), reached = 0
  is_from_far_edge = rng.chance(0.5)
  for index in 0..7 {
    kind = Kind.all[rng.below(Kind.all.size)]
    middle = min(reached + kind.radius + rng.between(-200, 300), trail_width)
    along = 50_000 + (if index == 3 { 0 } else { rng.below(6_000) })
    (across, way_past) = if is_from_far_edge { (middle, 16) } else { (trail_width - middle, 0) }
    _ = laid.place(Obstacle { kind, along, across }, way_past)
    reached = middle + kind.radius + 150
  }

  laid
}

// Half of these riders are on an edge, and half are at full speed.
fn coming_up_to_wall(edit rng: Rng) -> Horse {
  across = if rng.chance(0.5) { trail_width * rng.below(2) } else { rng.between(0, trail_width) }
  speed = if rng.chance(0.5) { top_speed } else { rng.between(lope, top_speed) }
  Horse { ..coming_up_to(50_000, across, speed), drift: rng.between(-72, 72) }
}

test "alone, the warnings get past any wall, from any line, drift and speed" (seed: u16) {
  set_time_limit(2m)
  var rng = random.new(seed)
  ground = wall(edit rng)
  for _ in 0..4 {
    mount = coming_up_to_wall(edit rng)
    expect ride_by_warnings(ground, mount, urges: rng.chance(0.5)).stumbling == 0
  }
}

// The way that needs no early warning and no rein: steering alone, from 30 m.
fn way_from_30_m(ground: Ground, mount: Horse) -> Way? {
  if not still_ahead(ground, mount, 30_000).any(one => is_on_course(one, mount)) { return none }
  better_side_or_rein(still_ahead(ground, mount, 36_000), mount, none)
}

// Returns whether that way got past.
fn expect_no_needless_delay(ground: Ground, mount: Horse) -> Bool {
  steered = ride_past(ground, mount, urges: true, runner => way_from_30_m(ground, runner))
  expect steered.stumbling > 0 or ride_by_warnings(ground, mount, urges: true) == steered
  steered.stumbling == 0
}

test "where steering from 30 m gets past a wall, the warnings ask for just that" (seed: u16) {
  set_time_limit(2m)
  var rng = random.new(seed)
  ground = wall(edit rng)
  for _ in 0..4 {
    _ = expect_no_needless_delay(ground, coming_up_to_wall(edit rng))
  }
}

test "a rider who gets through a narrow gap, by steering one way and then the other, isn't slowed" {
  (seed, clump, across) = each((3, 1_577_076, 10_000), (4, 1_163_930, 0), (80, 1_864_761, 0))
  expect expect_no_needless_delay(Route(seed).ground, coming_up_to(clump, across, 16_999))
}
