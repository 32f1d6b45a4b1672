// What's about to trip the mount, and the way round it. This is only advice, and moves no horse.
//
// A warning asks for no more than it must. If a clump is easy to pass, the rider is left alone
// until 30 m from it, and then told which side to take. If it's hard, the rider is told at once of
// a way that's sure to get past, which may take the reins too. If no way is sure, a side is still
// named.
import ./coach
import ./footing
import ./ground { Ground, Obstacle, sight, trail_width }
import ./horse { Aid, Aids, Horse, lope, steering }
import ./loose { are_touching, body_width }
import ./route { clump_length }
import ./timing { ticks_per_second }

// An easy clump brings a warning at this distance, by when all of it is in sight.
const warning_distance = sight - clump_length

// How far across a horse goes if its rider steers for 0.3 seconds too long, and then lets go.
const late_swing = 1_350

// From this far behind, a mount that's gaining on the fresh horse can still keep off its tail.
const closing_in = 4_000

pub table Way         | pace: Aid | steer: Aid {
  steer_up            | 0         | -1
  steer_down          | 0         | 1
  rein                | -1        | 0
  rein_and_steer_up   | -1        | -1
  rein_and_steer_down | -1        | 1
}

pub data Warning { obstacle: Obstacle, way: Way }

pub spec fn is_close_ahead(obstacle: Obstacle, mount: Horse) -> Bool {
  0 <= obstacle.along - mount.along <= 20_000
}

// The nearest obstacle that would trip the mount if it held its course, and the way round.
pub fn warning(ground: Ground, mount: Horse, fresh: read Horse?) -> Warning? {
  claim every one in ground.placed {
    if is_close_ahead(one.obstacle, mount) and footing.is_in_line(one.obstacle, mount.across) {
      result is some(given) and given.obstacle.along <= one.obstacle.along
    }
  }

  // It's always of a real obstacle, whose path the mount is in or within a drift of. The obstacle
  // is at most 36 m of sight and 6 m of clump ahead, which makes 42 m, and is past once it's 2 m
  // behind. The longest drift dies away from 72 mm a tick, as 63 + 54 + … + 9, which makes 252 mm.
  claim if result is some(given) {
    ground.placed.any(one => one.obstacle == given.obstacle)
      and -2_000 < given.obstacle.along - mount.along <= 42_000
      and (given.obstacle.across - mount.across).abs() < given.obstacle.kind.radius + 150 + 252
  }

  obstacles = clump_ahead(ground, mount)
  obstacle = try nearest_on_course(obstacles, mount)
  sure_way = if is_hard_to_pass(obstacles, mount) {
    sure_way_past(obstacles, mount, fresh)
  } else {
    none
  }

  match sure_way {
    some(way) => Warning { obstacle, way }
    none if is_far_off(obstacle, mount) => none
    none => Warning { obstacle, way: better_side_or_rein(obstacles, mount, fresh) }
  }
}

fn is_far_off(obstacle: Obstacle, mount: Horse) -> Bool {
  obstacle.along - mount.along > warning_distance
}

pub fn is_safe_to_steer(ground: Ground, mount: Horse, steer: Aid) -> Bool {
  not still_ahead(ground, mount, warning_distance).any(one => is_in_swing(one, mount, steer))
}

// The mount gives way when it runs up on the fresh horse's tail. This is whether it's about to, and
// would be pushed into the path of an obstacle.
pub fn would_be_pushed_into_path(ground: Ground, mount: Horse, fresh: Horse) -> Bool {
  aside = mount.across - fresh.across
  pushed_to = fresh.across + (if aside < 0 { -body_width } else { body_width })
  0 < fresh.along - mount.along < closing_in
    and aside.abs() < body_width
    and still_ahead(ground, mount, warning_distance)
      .any(one => lies_between(one, mount.across, pushed_to))
}

// The obstacles within this distance that the mount has yet to get past.
fn still_ahead(ground: Ground, mount: Horse, distance: Int) -> List<Obstacle> {
  ground.placed
    .map(one => one.obstacle)
    .filter(one => one.along - mount.along <= distance and not is_behind(one, mount))
}

fn is_behind(obstacle: Obstacle, mount: Horse) -> Bool {
  obstacle.along < mount.along and not obstacle.is_beside(mount.along)
}

// Those that are in sight, and the rest of the nearest one's clump.
fn clump_ahead(ground: Ground, mount: Horse) -> List<Obstacle> {
  nearest = still_ahead(ground, mount, sight).min_by(one => one.along) else return []
  still_ahead(ground, mount, max(sight, nearest.along - mount.along + clump_length))
}

fn nearest_on_course(obstacles: [Obstacle], mount: Horse) -> Obstacle? {
  obstacles.filter(one => is_on_course(one, mount)).min_by(one => one.along)
}

// Whether any line from one of these to the other runs over the obstacle.
fn lies_between(obstacle: Obstacle, from: Int, to: Int) -> Bool {
  obstacle.is_in_path(Int(obstacle.across).clamp(min(from, to), max(from, to)))
}

// A horse's course is its line, and the way that it would drift on if its rider stopped steering
// now.
fn is_on_course(obstacle: Obstacle, mount: Horse) -> Bool {
  ticks = mount.drift.abs() / steering
  lies_between(obstacle, mount.across, moved(mount, mount.drift * max(ticks - 1, 0) / 2))
}

fn is_in_swing(obstacle: Obstacle, mount: Horse, steer: Aid) -> Bool {
  lies_between(obstacle, mount.across, moved(mount, steer * late_swing))
}

fn moved(mount: Horse, by: Int) -> Int { (mount.across + by).clamp(0, trail_width) }

// What comes of steering one way until the mount's course is clear. The worst faults are first, so
// the lesser of two is the better.
data Swerve {
  runs_out_of_trail: Bool = false,
  trips: Bool = false,
  meets_fresh: Bool = false,
  // A rider who let go late would be in another obstacle's path.
  is_tight: Bool = false,
  ticks: Int = 0,
}

Swerve is Ordered

fn Swerve.gets_past(self) -> Bool { not @runs_out_of_trail and not @trips }

// The better side to steer to, or the reins if the fresh horse is in the way there.
fn better_side_or_rein(obstacles: [Obstacle], mount: Horse, fresh: read Horse?) -> Way {
  (best, way) = better_of(:steer_up, :steer_down, obstacles, mount, fresh)
  if best.meets_fresh and mount.speed > lope { :rein } else { way }
}

// A clump is hard if it would trip a lone rider who urged on as the coach says while it was far
// off, and then only steered. The better side can change from tick to tick, so that rider may find
// a gap even when no one swerve gets past.
fn is_hard_to_pass(take obstacles: List<Obstacle>, take mount: Horse) -> Bool {
  while not obstacles.any(one => one.trips(mount.along, mount.across)) {
    nearest = nearest_on_course(obstacles, mount) else return false
    if is_far_off(nearest, mount) {
      mount.obey(Aids { pace: if coach.has_speed_to_spare(mount) { 1 } else { 0 } }, Ground())
    } else {
      (best, way) = better_of(:steer_up, :steer_down, obstacles, mount, none)
      if best.gets_past() { return false }
      mount.obey(Aids { steer: way.steer }, Ground())
    }

    obstacles.retain(one => not is_behind(one, mount))
  }

  true
}

// A way that gets past if it's taken now, without reining in unless it has to.
fn sure_way_past(obstacles: [Obstacle], mount: Horse, fresh: read Horse?) -> Way? {
  for (up, down) in [
    (Way.steer_up, Way.steer_down),
    (Way.rein_and_steer_up, Way.rein_and_steer_down),
  ] {
    (best, way) = better_of(up, down, obstacles, mount, fresh)
    if best.gets_past() and not best.meets_fresh { return way }
  }

  none
}

fn better_of(
  up: Way,
  down: Way,
  obstacles: [Obstacle],
  mount: Horse,
  fresh: read Horse?,
) -> (Swerve, Way) {
  (upward, downward) =
    (try_swerve(obstacles, mount, fresh, up), try_swerve(obstacles, mount, fresh, down))
  if downward < upward { (downward, down) } else { (upward, up) }
}

// Rides a copy of the mount, and supposes that the fresh horse runs straight on.
fn try_swerve(obstacles: [Obstacle], take mount: Horse, take fresh: Horse?, way: Way) -> Swerve {
  steer = way.steer
  var swerve = Swerve {}
  while obstacles.any(one => is_on_course(one, mount)) {
    if moved(mount, steer) == mount.across { return Swerve { runs_out_of_trail: true } }
    mount.obey(Aids { pace: way.pace, steer }, Ground())
    swerve.ticks += 1
    if obstacles.any(one => one.trips(mount.along, mount.across)) { swerve.trips = true }
    if edit fresh is some(other) {
      other.along += other.speed / ticks_per_second
      is_that_way = (other.across - mount.across).sign() == steer
      if is_that_way and are_touching(mount, other) { swerve.meets_fresh = true }
    }
  }

  swerve.is_tight = obstacles.any(one => is_in_swing(one, mount, steer))
  swerve
}
