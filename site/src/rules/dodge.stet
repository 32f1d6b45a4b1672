// How a loose horse looks ahead, so that it never takes a step that costs it its way through.
//
// It plans as if it were pulling up, since that's the one thing that it can always do.
import ./ground { Across, Ground, Obstacle, Placed, longest_reach, sight, trail_width }
import ./horse { Horse, Speed, ticks_per_second, walk }

// The furthest that a loose horse can move across the trail in a tick.
pub const swerve = 70

// A horse can see every obstacle that could trip it within this distance.
pub const sure_sight = sight - longest_reach

// A horse's speed after a tick of pulling up.
pub fn slowed(speed: Speed) -> Speed { max(speed - 45, walk) }

// The speed that a horse wants, unless pulling up would get it further without a stumble.
pub fn best_speed(ground: Ground, runner: Horse, wanted: Speed) -> Speed {
  choices = spot(runner.across).widened()
  run = clear_run(ground, runner.along, wanted, choices)
  if run > runner.along + sure_sight { return wanted }
  slower = slowed(runner.speed)
  if clear_run(ground, runner.along, slower, choices) > run { slower } else { wanted }
}

// Of the steps that get the horse furthest without a stumble, the one nearest to `wanted`.
pub fn best_step(ground: Ground, runner: Horse, wanted: Across) -> Across {
  var best = wanted, furthest = clear_run(ground, runner.along, runner.speed, spot(wanted))
  if furthest > runner.along + sure_sight { return wanted }
  choices = spot(runner.across).widened()
  for to in choices.low..=choices.high {
    run = clear_run(ground, runner.along, runner.speed, spot(to))
    if run > furthest or run == furthest and (to - wanted).abs() < (best - wanted).abs() {
      best = to
      furthest = run
    }
  }

  best
}

// A part of the trail's width, with both of its ends.
data Span { low: Across, high: Across }

fn spot(across: Across) -> Span { Span { low: across, high: across } }

// Everywhere that a horse in this span can be a tick later.
fn Span.widened(self) -> Span {
  Span { low: max(@low - swerve, 0), high: min(@high + swerve, trail_width) }
}

// A horse leaves `along` at `speed`, lands anywhere in `first`, and then steers as well as it can.
// This is the point at which it has to stumble, or else one just beyond its sure sight.
fn clear_run(ground: Ground, along: Int, speed: Speed, first: Span) -> Int {
  visible = ground.visible_from(along)
  var spans: List<Span> = [first], pace = speed, at = along + speed / ticks_per_second
  while at <= along + sure_sight {
    for one in visible {
      if one.obstacle.is_beside(at) { spans = clear_of(one.obstacle, spans) }
    }

    if spans.is_empty() { return at }
    if spans.any(span => is_free_lane(visible, span.low) or is_free_lane(visible, span.high)) {
      break
    }

    spans = spans.map(span => span.widened())
    pace = slowed(pace)
    at += pace / ticks_per_second
  }

  along + sure_sight + 1
}

fn is_free_lane(visible: [Placed], across: Across) -> Bool {
  not visible.any(one => one.obstacle.is_in_path(across))
}

// What's left of the spans on each side of an obstacle's path.
fn clear_of(obstacle: Obstacle, spans: [Span]) -> List<Span> {
  far = obstacle.across - obstacle.half_path()
  near = obstacle.across + obstacle.half_path()
  var left = List<Span>()
  for span in spans {
    if span.low <= far { left.push(Span { ..span, high: min(span.high, far) }) }
    if span.high >= near { left.push(Span { ..span, low: max(span.low, near) }) }
  }

  left
}
