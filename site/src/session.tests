// Tries by a rider who follows the hints' words, on the rules alone.
import ./hints { next_move }
import ./riders { aids_named_in, as_hinted, obey }
import ./rules/change { Gap }
import ./rules/horse { Aids }
import ./rules/practice { Score, keep_approach, ride_try, standard_starts }
import ./rules/route { Route }
import ./words

test "a rider who follows the hints at Cold Spring does just as well again in a try" {
  var ride = Ride(Route(7)), starts = List<Ride>()
  while not ride.is_delivered() {
    obey(edit ride, next_move(ride))
    keep_approach(edit starts, ride)
  }

  var tries = Practice(starts, 1)
  _ = ride_try(edit tries, (edit again) => {
    hint = next_move(again)
    if hint == "Step across!" { _ = again.step_across() }
    aids_named_in(hint)
  })

  (score, green) = (tries.score, tries.score.green)
  (:changed(first), some(:changed(second))) = (ride.outcomes[1], score.outcome) else panic("missed")
  expect (second.from, second.to) == (first.from, first.to)
  expect change.gap_between(second.from, second.to) == Gap { distance: 11, speed: 34, stride: 12 }
  expect words.clock(score.ticks) == "0:11.8"
  expect [green.distance, green.speed, green.stride, green.together].map(it => words.seconds(it))
    == ["2.0 s", "2.4 s", "1.5 s", "0.1 s"]
  expect starts[1..3].map(
    start => (start.mount.nature.name, words.pace(start.mount.speed), start.mount.wind / 1_000)
  ) == [("Ginger", "54 km/h", 42), ("Tansy", "55 km/h", 46)]
}

// The score at Plum Creek, for a rider who lets go of the keys at the first chance, at tick 687.
fn score_with_press_at(tick: Int) -> Score {
  var tries = Practice(standard_starts(Route(7)), 4)
  _ = ride_try(edit tries, (edit ride) => {
    if ride.ticks == tick { _ = ride.step_across() }
    if ride.ticks < 687 { as_hinted(ride) } else { Aids {} }
  })

  tries.score
}

test "a forgiven press scores just as a press on the tick that it crosses" {
  score = score_with_press_at(each(693..=717))
  expect score == score_with_press_at(722)

  // That's ticks 687 to 692, and 722.
  expect (score.ticks, score.false_steps, score.green.together) == (722, 0, 7)
}
