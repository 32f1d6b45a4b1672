// What it means for a horse to have a way through. These definitions are only for claims, and
// share none of the dodging code's numbers, so that a slip there can't change them too.
import ./ground { Ground, Obstacle }
import ./horse { Horse }

pub spec fn is_in_line(obstacle: Obstacle, across: Int) -> Bool {
  (obstacle.across - across).abs() < obstacle.kind.radius + 150
}

pub spec fn is_on(obstacle: Obstacle, along: Int, across: Int) -> Bool {
  (obstacle.along - along).abs() < obstacle.kind.radius + 1_200 and is_in_line(obstacle, across)
}

pub spec fn is_clear(ground: Ground, along: Int, across: Int) -> Bool {
  every one in ground.placed { not is_on(one.obstacle, along, across) }
}

// A horse that's pulling up loses 45 mm a second in each tick, down to a walk.
pub spec fn pulled_up(speed: Int) -> Int { max(speed - 45, 1_500) }

// Whether a horse that has just landed here can get past `until` without touching an obstacle, by
// any steering at all of up to 70 mm a tick, as it pulls up.
pub spec fn runs_clear(ground: Ground, along: Int, across: Int, speed: Int, until: Int) -> Bool {
  decreases max(until - along + 1, 0)

  if along > until { return true }
  pace = pulled_up(speed)
  is_clear(ground, along, across) and any to in 0..=10_000 {
    (to - across).abs() <= 70 and runs_clear(ground, along + pace / 50, to, pace, until)
  }
}

// The same for a horse whose next step is still to come, and will be at this speed.
pub spec fn has_way_at(ground: Ground, runner: Horse, speed: Int, until: Int) -> Bool {
  any to in 0..=10_000 {
    (to - runner.across).abs() <= 70
      and runs_clear(ground, runner.along + speed / 50, to, speed, until)
  }
}

pub spec fn has_way(ground: Ground, runner: Horse, until: Int) -> Bool {
  has_way_at(ground, runner, pulled_up(runner.speed), until)
}

// Whether a step to `better` leaves a way to some point in sight that a step to `worse` doesn't.
pub spec fn gets_further(ground: Ground, along: Int, speed: Int, better: Int, worse: Int) -> Bool {
  next = along + speed / 50
  any until in along..=along + 34_000 {
    runs_clear(ground, next, better, speed, until)
      and not runs_clear(ground, next, worse, speed, until)
  }
}
