// How a loose horse looks ahead, so that it never takes a step that costs it its way through.
//
// It plans as if it were pulling up, since that's the one thing that it can always do.
import ./footing {
  gets_further, has_way, has_way_at, is_clear, is_in_line, is_on, pulled_up, runs_clear,
}
import ./ground { Across, Ground, Obstacle, Placed, longest_reach, sight, trail_width }
import ./horse { Horse, Speed, braking, swerve, walk }
import ./timing { ticks_per_second }

part proofs/dodge

// A horse can see every obstacle that could trip it within this distance.
pub const sure_sight = sight - longest_reach

// A horse's speed after a tick of pulling up.
pub fn slowed(speed: Speed) -> Speed { max(speed - braking, walk) }

// Whether a horse that's turned loose here can get past everything that it sees.
pub fn has_way_through(ground: Ground, runner: Horse) -> Bool {
  claim result == has_way(ground, runner, runner.along + 34_000)

  choices = spot(runner.across).widened()
  clear_run(ground, runner.along, slowed(runner.speed), choices) > runner.along + sure_sight
}

// The speed that a horse wants, unless pulling up would get it further without a stumble.
pub fn best_speed(ground: Ground, runner: Horse, wanted: Speed) -> Speed {
  claim every until in runner.along..=runner.along + 34_000 {
    if has_way(ground, runner, until) { has_way_at(ground, runner, result, until) }
  }

  choices = spot(runner.across).widened()
  run = clear_run(ground, runner.along, wanted, choices)
  if run > runner.along + sure_sight { return wanted }
  slower = slowed(runner.speed)
  if clear_run(ground, runner.along, slower, choices) > run { slower } else { wanted }
}

// Of the steps that get the horse furthest without a stumble, the one nearest to `wanted`.
pub fn best_step(ground: Ground, runner: Horse, wanted: Across) -> Across {
  proved require (wanted - runner.across).abs() <= 72
  spec next = runner.along + runner.speed / 50
  claim (result - runner.across).abs() <= 72
  claim every until in runner.along..=runner.along + 34_000 {
    if has_way_at(ground, runner, runner.speed, until) {
      runs_clear(ground, next, result, runner.speed, until)
    }
  }

  claim every other in 0..=10_000 {
    if (other - runner.across).abs() <= 72 and (other - wanted).abs() < (result - wanted).abs() {
      gets_further(ground, runner.along, runner.speed, result, other)
    }
  }

  var best = wanted, furthest = run_after_step(ground, runner, wanted)
  if furthest > runner.along + sure_sight { return wanted }
  choices = spot(runner.across).widened()
  for to in choices.low..=choices.high {
    invariant choices.low <= best <= choices.high
    invariant furthest == run_after_step(ground, runner, best)
    invariant every other in choices.low..to {
      run_after_step(ground, runner, other) < furthest
        or (run_after_step(ground, runner, other) == furthest
          and (other - wanted).abs() >= (best - wanted).abs())
    }

    run = run_after_step(ground, runner, to)
    if run > furthest or (run == furthest and (to - wanted).abs() < (best - wanted).abs()) {
      best = to
      furthest = run
    }
  }

  // The point just short of `furthest` is one that the best step reaches, and no nearer one does.
  prove runs_clear(ground, next, best, runner.speed, furthest - 1)
  prove every other in choices.low..=choices.high {
    if (other - wanted).abs() < (best - wanted).abs() {
      gets_further(ground, runner.along, runner.speed, best, other)
    }
  } by {
    prove not runs_clear(ground, next, other, runner.speed, furthest - 1)
  }

  best
}

fn run_after_step(ground: Ground, runner: Horse, to: Across) -> Int {
  claim runner.along < result <= runner.along + 34_001
  claim every until in runner.along..=runner.along + 34_000 {
    (until < result)
      == runs_clear(ground, runner.along + runner.speed / 50, to, runner.speed, until)
  }

  clear_run(ground, runner.along, runner.speed, spot(to))
}

// A part of the trail's width, with both of its ends.
data Span { low: Across, high: Across } where low <= high

spec fn cover(spans: [Span], across: Int) -> Bool {
  any span in spans { span.low <= across <= span.high }
}

spec fn any_runs_clear(ground: Ground, along: Int, spans: [Span], speed: Int, until: Int) -> Bool {
  any across in 0..=10_000 {
    cover(spans, across) and runs_clear(ground, along, across, speed, until)
  }
}

fn spot(across: Across) -> Span { Span { low: across, high: across } }

// Everywhere that a horse in this span can be a tick later.
fn Span.widened(self) -> Span {
  Span { low: max(@low - swerve, 0), high: min(@high + swerve, trail_width) }
}

// A horse leaves `along` at `speed`, lands anywhere in `first`, and then steers as well as it can.
// This is the point at which it has to stumble, or else one just beyond its sure sight.
fn clear_run(ground: Ground, along: Int, speed: Speed, first: Span) -> Int {
  spec next = along + speed / 50
  claim along < result <= along + 34_001
  claim every until in along..=along + 34_000 {
    (until < result)
      == any to in first.low..=first.high { runs_clear(ground, next, to, speed, until) }
  }

  visible = ground.visible_from(along)
  var spans: List<Span> = [first], pace = speed, at = along + speed / ticks_per_second
  while at <= along + sure_sight {
    // The spans are all the places that the horse could have reached without a stumble.
    invariant every until in along..=along + 34_000 {
      any_runs_clear(ground, at, spans, pace, until)
        == any_runs_clear(ground, next, [first], speed, until)
    }

    standing = clear_of_all(visible, at, spans)
    prove every across in 0..=10_000 {
      cover(standing, across) == (cover(spans, across) and is_clear(ground, at, across))
    }

    if standing.is_empty() {
      prove cover(spans, spans[0].low)
      return at
    }

    if free_lane(visible, standing) is some(lane) {
      prove every until in along..=along + 34_000 { runs_clear(ground, at, lane, pace, until) } by {
        holding_a_free_lane(ground, at, lane, pace, until)
      }

      return along + sure_sight + 1
    }

    reached = standing.map(span => span.widened())
    prove every until in along..=along + 34_000 {
      any_runs_clear(ground, at, spans, pace, until)
        == any_runs_clear(ground, at + pulled_up(pace) / 50, reached, pulled_up(pace), until)
    } by {
      one_tick_on(ground, at, pace, until, spans, standing, reached)
    }

    spans = reached
    pace = slowed(pace)
    at += pace / ticks_per_second
  }

  prove cover(spans, spans[0].low)
  along + sure_sight + 1
}

// The end of a span from which a horse could run straight on. Finding one ends the search early.
fn free_lane(visible: [Placed], spans: [Span]) -> Across? {
  claim if result is some(lane) {
    cover(spans, lane) and every one in visible { not is_in_line(one.obstacle, lane) }
  }

  for span in spans {
    for end in [span.low, span.high] {
      if not visible.any(one => one.obstacle.is_in_path(end)) { return end }
    }
  }

  none
}

// The parts of the spans in which a horse at `along` is touching nothing.
fn clear_of_all(visible: [Placed], along: Int, spans: [Span]) -> List<Span> {
  claim every across in 0..=10_000 {
    cover(result, across)
      == (cover(spans, across) and every one in visible { not is_on(one.obstacle, along, across) })
  }

  var left: List<Span> = spans
  for one in visible {
    if one.obstacle.is_beside(along) { left = clear_of(one.obstacle, left) }
  }

  left
}

// What's left of the spans on each side of an obstacle's path.
fn clear_of(obstacle: Obstacle, spans: [Span]) -> List<Span> {
  claim every across in 0..=10_000 {
    cover(result, across) == (cover(spans, across) and not is_in_line(obstacle, across))
  }

  far = obstacle.across - obstacle.half_path()
  near = obstacle.across + obstacle.half_path()
  var left = List<Span>()
  for span in spans {
    if span.low <= far { left.push(Span { ..span, high: min(span.high, far) }) }
    if span.high >= near { left.push(Span { ..span, low: max(span.low, near) }) }
  }

  left
}
