// Late presses on the rules alone. late_press.tests has them on the page.
import random
import ./hints { next_move }
import ./riders { aids_named_in }
import ./rules/ride { Ride }
import ./rules/route { Route, Seed }

// The plain ride never has a press forgiven. Its rider goes by a list of what the hint has said,
// and presses again for real when the time comes.
test "late presses do what a plain model of forgiving them says" (seed: Seed) {
  set_time_limit(3m)
  var ride = Ride(Route(seed)), plain = Ride(Route(seed)), rng = random.new(seed)
  var said = List<Text>(), good_until = -1
  delay = rng.between(10, 35)
  while not plain.is_delivered() {
    now = plain.ticks
    if plain.fresh is none { good_until = -1 }
    if now <= good_until and next_move(plain) == "Step across!" {
      expect plain.step_across() == :crossed
      good_until = -1
    }

    said.push(next_move(plain))
    heard = said[max(now - delay, 0)]
    if rng.chance(if heard == "Step across!" { 0.3 } else { 0.004 }) {
      _ = ride.step_across()
      is_false_step = plain.seat == :steady and plain.fresh is not none and not plain.is_ready()
      if now > good_until {
        if is_false_step and said[max(now - 25, 0)..now].has("Step across!") {
          good_until = now + 50
        } else {
          expect (plain.step_across() == :false_step) == is_false_step
        }
      }
    }

    expect ride.is_press_waiting() == (now <= good_until) and not plain.is_press_waiting()
    expect ride.mount == plain.mount and ride.fresh == plain.fresh and ride.spare == plain.spare
    expect ride.outcomes == plain.outcomes
      and (ride.seat, ride.false_steps) == (plain.seat, plain.false_steps)
    ride.tick(aids_named_in(heard))
    plain.tick(aids_named_in(heard))
  }
}
