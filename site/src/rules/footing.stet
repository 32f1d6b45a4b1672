// What it means for a loose horse to keep its feet and make for open ground. These definitions are
// only for claims, and have their own numbers, so that a slip in the code can't change them too.
import ./ground { Ground, Obstacle }
import ./horse { Horse }

pub spec fn is_in_line(obstacle: Obstacle, across: Int) -> Bool {
  (obstacle.across - across).abs() < obstacle.kind.radius + 150
}

pub spec fn is_on(obstacle: Obstacle, along: Int, across: Int) -> Bool {
  (obstacle.along - along).abs() < obstacle.kind.radius + 1_200 and is_in_line(obstacle, across)
}

pub spec fn is_clear(ground: Ground, along: Int, across: Int) -> Bool {
  every one in ground.placed { not is_on(one.obstacle, along, across) }
}

// A horse that's pulling up loses 70 mm a second in each tick, down to a walk.
pub spec fn pulled_up(speed: Int) -> Int { max(speed - 70, 1_500) }

// Whether a horse turned no more sharply in a tick than the definitions below allow for, and
// pulled up no harder unless it stumbled. So what they ask of a loose horse is no less than a rider
// could get from it.
pub spec fn could_do_alone(before: Horse, after: Horse) -> Bool {
  (after.across - before.across).abs() <= 72
    and (after.speed >= pulled_up(before.speed) or after.stumbling > max(before.stumbling, 0))
}

// Whether a horse that has just landed here can get past `until` without touching an obstacle, by
// any steering at all of up to 72 mm a tick, as it pulls up.
pub spec fn runs_clear(ground: Ground, along: Int, across: Int, speed: Int, until: Int) -> Bool {
  decreases max(until - along + 1, 0)

  if along > until { return true }
  pace = pulled_up(speed)
  is_clear(ground, along, across) and any to in 0..=10_000 {
    (to - across).abs() <= 72 and runs_clear(ground, along + pace / 50, to, pace, until)
  }
}

// The same for a horse whose next step is still to come, and will be at this speed.
pub spec fn has_way_at(ground: Ground, runner: Horse, speed: Int, until: Int) -> Bool {
  any to in 0..=10_000 {
    (to - runner.across).abs() <= 72
      and runs_clear(ground, runner.along + speed / 50, to, speed, until)
  }
}

pub spec fn has_way(ground: Ground, runner: Horse, until: Int) -> Bool {
  has_way_at(ground, runner, pulled_up(runner.speed), until)
}

// Whether a step to `better` leaves a way to some point in sight that a step to `worse` doesn't.
pub spec fn gets_further(ground: Ground, along: Int, speed: Int, better: Int, worse: Int) -> Bool {
  next = along + speed / 50
  any until in along..=along + 34_000 {
    runs_clear(ground, next, better, speed, until)
      and not runs_clear(ground, next, worse, speed, until)
  }
}

// A horse never runs into anything that it could have dodged. Whatever point in sight it had a way
// to before a tick, it has now either passed it, or kept its feet and still has a way there.
pub spec fn keeps_its_way(ground: Ground, before: Horse, after: Horse) -> Bool {
  every until in after.along..=before.along + 34_000 {
    if has_way(ground, before, until) {
      after.stumbling <= max(before.stumbling, 0)
        and is_clear(ground, after.along, after.across)
        and has_way(ground, after, until)
    }
  }
}

// Whether running straight on would take a horse within `room` of an obstacle that's up to `ahead`.
pub spec fn is_headed_for(ground: Ground, along: Int, across: Int, ahead: Int, room: Int) -> Bool {
  any one in ground.placed {
    along - 2_500 <= one.obstacle.along <= along + ahead
      and (one.obstacle.across - across).abs() < one.obstacle.kind.radius + room
  }
}

pub spec fn is_open(ground: Ground, along: Int, across: Int) -> Bool {
  not is_headed_for(ground, along, across, ahead: 36_000, room: 700)
}

pub spec fn is_in_danger(ground: Ground, along: Int, across: Int) -> Bool {
  is_headed_for(ground, along, across, ahead: 12_000, room: 150)
}

// Where a horse should step to: 22 mm toward `aim`, or 72 if it's startled or off open ground. It
// waits only if it's out of danger, and that step would put it in some.
pub spec fn due_step(ground: Ground, runner: Horse, aim: Int, is_startled: Bool) -> Int {
  (along, from) = (runner.along, runner.across)
  most = if is_startled or not is_open(ground, along, from) { 72 } else { 22 }
  to = from + max(-most, min(aim - from, most))
  if is_in_danger(ground, along, to) and not is_in_danger(ground, along, from) { from } else { to }
}

// A horse moves on, and takes the step that's due, or strays from it only as far as it must to get
// further without a stumble.
pub spec fn steps_as_near_as_it_can(ground: Ground, before: Horse, after: Horse, due: Int) -> Bool {
  after.along > before.along
    and (after.across - before.across).abs() <= 72
    and every other in 0..=10_000 {
      if (other - before.across).abs() <= 72 and (other - due).abs() < (after.across - due).abs() {
        gets_further(ground, before.along, after.speed, after.across, other)
      }
    }
}
