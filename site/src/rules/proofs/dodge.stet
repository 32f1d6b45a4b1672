part of dodge

// A horse with nothing in its lane gets through by running straight on.
proof fn holding_a_free_lane(ground: Ground, along: Int, lane: Int, speed: Int, until: Int) {
  require 0 <= lane <= 10_000
  require every one in ground.placed {
    not (along - 2_000 < one.obstacle.along < until + 2_000 and is_in_line(one.obstacle, lane))
  }

  claim runs_clear(ground, along, lane, speed, until)
  decreases max(until - along + 1, 0)

  if along <= until {
    holding_a_free_lane(ground, along + pulled_up(speed) / 50, lane, pulled_up(speed), until)
  }
}

// There's a way on from the spans just when there's one from where their clear parts can reach.
proof fn one_tick_on(
  ground: Ground,
  along: Int,
  speed: Int,
  until: Int,
  spans: [Span],
  standing: [Span],
  reached: [Span],
) {
  require standing.size > 0 and reached.size == standing.size
  require every across in 0..=10_000 {
    cover(standing, across) == (cover(spans, across) and is_clear(ground, along, across))
  }

  require every i in 0..standing.size {
    reached[i].low == max(standing[i].low - 72, 0)
      and reached[i].high == min(standing[i].high + 72, 10_000)
  }

  spec pace = pulled_up(speed)
  spec next = along + pace / 50
  claim any_runs_clear(ground, along, spans, speed, until)
    == any_runs_clear(ground, next, reached, pace, until)

  prove cover(standing, standing[0].low) and cover(reached, reached[0].low)

  prove every to in 0..=10_000 {
    every i in 0..standing.size {
      if reached[i].low <= to <= reached[i].high and runs_clear(ground, next, to, pace, until) {
        any_runs_clear(ground, along, spans, speed, until)
      }
    }
  } by {
    from = min(max(to, standing[i].low), standing[i].high)
    prove cover(standing, from) and (to - from).abs() <= 72
  }
}
