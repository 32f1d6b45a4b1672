// A session of practice, which lasts from leaving the title or the slip until going back there.
import ./player
import ./rules/horse
import ./rules/practice { Practice }
import ./rules/ride { Ride }
import ./rules/timing { ticks_per_second }
import ./tempo

// Where the session began, with all that it takes to bring a slip back.
pub type Origin = title | slip(delivered: Ride, approaches: List<Ride>)

pub type Session {
  pub readonly origin: Origin,
  pub readonly tries: Practice,
  // A try stands still at first. This is for how much longer, in ticks of real time.
  still_ticks: F64 = 0.0,
}

pub fn Session.new(take origin: Origin, take tries: Practice) -> Session {
  Session { origin, tries }
}

pub fn Session.at_next_station(self) -> Session? { Session(@origin, try @tries.next()) }

// Returns the ride that the try starts from.
pub fn Session.begin_try(edit self) -> Ride {
  @still_ticks = F64(ticks_per_second)
  @tries.begin()
}

pub fn Session.is_standing_still(self) -> Bool { @still_ticks > 0.0 }

// Real time first uses up the try's still second, and then passes at the chosen tempo. Returns how
// much of the try's own time that comes to, in ticks.
pub fn Session.spend(edit self, real_ticks: F64) -> F64 {
  stood = min(real_ticks, @still_ticks)
  @still_ticks -= stood
  (real_ticks - stood) * tempo.chosen.rate
}

pub fn Session.tick(edit self, edit ride: Ride) {
  if @tries.is_over(ride) { return }
  player.tick(edit ride)
  @tries.count_tick(ride)
}

pub fn Session.step_across(edit self, edit ride: Ride) {
  player.step_across(edit ride)
  @tries.update_score(ride)
}
