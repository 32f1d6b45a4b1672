// What's about to trip the mount, and the way round it. This is only advice, and moves no horse.
import ./footing
import ./ground { Ground, Obstacle, sight, trail_width }
import ./horse { Aid, Aids, Horse, lope, steering, ticks_per_second }
import ./loose { are_touching, body_width }

// A clump is up to 6 m long, so by this distance all of it is in sight.
const warning_distance = 30_000

// How far across a horse goes if its rider steers for 0.3 seconds too long, and then lets go.
const late_swing = 1_350

// From this far behind, a mount that's gaining on the fresh horse can still keep off its tail.
const closing_in = 4_000

pub type Way = steer_up | steer_down | rein
pub data Warning { obstacle: Obstacle, way: Way }

pub spec fn is_close_ahead(obstacle: Obstacle, mount: Horse) -> Bool {
  0 <= obstacle.along - mount.along <= 20_000
}

// The nearest obstacle that would trip the mount if it held its line.
pub fn warning(ground: Ground, mount: Horse, fresh: read Horse?) -> Warning? {
  claim every one in ground.placed {
    if is_close_ahead(one.obstacle, mount) and footing.is_in_line(one.obstacle, mount.across) {
      result is some(given) and given.obstacle.along <= one.obstacle.along
    }
  }

  // It's always of a real obstacle, whose path the mount is in or within a drift of.
  claim if result is some(given) {
    ground.placed.any(one => one.obstacle == given.obstacle)
      and -2_000 < given.obstacle.along - mount.along <= 30_000
      and (given.obstacle.across - mount.across).abs() < given.obstacle.kind.radius + 150 + 252
  }

  in_line = still_ahead(ground, mount, warning_distance).filter(one => is_in_line(one, mount))
  obstacle = try in_line.min_by(one => one.along)
  Warning { obstacle, way: way_round(still_ahead(ground, mount, sight), mount, fresh) }
}

pub fn is_safe_to_steer(ground: Ground, mount: Horse, steer: Aid) -> Bool {
  not still_ahead(ground, mount, warning_distance).any(one => is_in_swing(one, mount, steer))
}

// The mount gives way when it runs up on the fresh horse's tail. This is whether it's about to, and
// would be pushed into the path of an obstacle.
pub fn would_be_pushed_into_path(ground: Ground, mount: Horse, fresh: Horse) -> Bool {
  aside = mount.across - fresh.across
  pushed_to = fresh.across + (if aside < 0 { -body_width } else { body_width })
  0 < fresh.along - mount.along < closing_in
    and aside.abs() < body_width
    and still_ahead(ground, mount, warning_distance)
      .any(one => lies_between(one, mount.across, pushed_to))
}

// The obstacles within this distance that the mount has yet to get past.
fn still_ahead(ground: Ground, mount: Horse, distance: Int) -> List<Obstacle> {
  ground.visible_from(mount.along)
    .map(one => one.obstacle)
    .filter(one => 0 <= one.along - mount.along <= distance or one.is_beside(mount.along))
}

// Whether any line from one of these to the other runs over the obstacle.
fn lies_between(obstacle: Obstacle, from: Int, to: Int) -> Bool {
  obstacle.is_in_path(Int(obstacle.across).clamp(min(from, to), max(from, to)))
}

// A horse's line includes the way that it would drift on if its rider stopped steering now.
fn is_in_line(obstacle: Obstacle, mount: Horse) -> Bool {
  ticks = mount.drift.abs() / steering
  lies_between(obstacle, mount.across, moved(mount, mount.drift * max(ticks - 1, 0) / 2))
}

fn is_in_swing(obstacle: Obstacle, mount: Horse, steer: Aid) -> Bool {
  lies_between(obstacle, mount.across, moved(mount, steer * late_swing))
}

fn moved(mount: Horse, by: Int) -> Int { (mount.across + by).clamp(0, trail_width) }

// What comes of steering one way until the mount's line is clear. The worst faults are first, so
// the lesser of two is the better.
data Swerve {
  runs_out_of_trail: Bool = false,
  trips: Bool = false,
  meets_fresh: Bool = false,
  // A rider who let go late would be in another obstacle's path.
  is_tight: Bool = false,
  ticks: Int = 0,
}

Swerve is Ordered

fn way_round(obstacles: [Obstacle], mount: Horse, fresh: read Horse?) -> Way {
  (up, down) = (try_swerve(obstacles, mount, fresh, -1), try_swerve(obstacles, mount, fresh, 1))
  (best, way) = if down < up { (down, Way.steer_down) } else { (up, Way.steer_up) }
  if best.meets_fresh and mount.speed > lope { :rein } else { way }
}

// Rides a copy of the mount, and supposes that the fresh horse runs straight on.
fn try_swerve(obstacles: [Obstacle], take mount: Horse, take fresh: Horse?, steer: Aid) -> Swerve {
  var swerve = Swerve {}
  while obstacles.any(one => is_in_line(one, mount)) {
    if moved(mount, steer) == mount.across { return Swerve { runs_out_of_trail: true } }
    mount.obey(Aids { steer }, Ground())
    swerve.ticks += 1
    if obstacles.any(one => one.trips(mount.along, mount.across)) { swerve.trips = true }
    if edit fresh is some(other) {
      other.along += other.speed / ticks_per_second
      is_that_way = (other.across - mount.across).sign() == steer
      if is_that_way and are_touching(mount, other) { swerve.meets_fresh = true }
    }
  }

  swerve.is_tight = obstacles.any(one => is_in_swing(one, mount, steer))
  swerve
}
