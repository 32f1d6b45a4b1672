// Tries at one change. A try is an ordinary Ride, so this only says where it starts, and keeps
// score.
import ./change { Measure }
import ./horse
import ./ride { Crossing, Outcome, Reading, Ride, run_up }
import ./route { Route }
import ./timing { in_tenths }

// For how many ticks each gauge was green, and all three at once.
pub data Green { distance: Size = 0, speed: Size = 0, stride: Size = 0, together: Size = 0 }

pub fn Green.part(self, measure: Measure) -> Size {
  match measure {
    :distance => @distance
    :speed => @speed
    :stride => @stride
  }
}

fn Green.add(edit self, reading: Reading) {
  (gap, limits) = (reading.gap, reading.limits)
  if gap.meets(limits, :distance) { @distance += 1 }
  if gap.meets(limits, :speed) { @speed += 1 }
  if gap.meets(limits, :stride) { @stride += 1 }
  if gap.is_within(limits) { @together += 1 }
}

// The gauge that was green least. It goes by the card's figures, so two that read the same are a
// tie.
pub fn Green.weakest(self) -> Measure {
  spec least = (@part(result) + 4) / 5
  claim every measure: Measure { least <= (@part(measure) + 4) / 5 }
  claim result == :distance or least < (@distance + 4) / 5
  claim result != :stride or least < (@speed + 4) / 5

  (distance, speed) = (in_tenths(@distance), in_tenths(@speed))
  stride = in_tenths(@stride)
  if distance <= min(speed, stride) {
    :distance
  } else if speed <= stride {
    :speed
  } else {
    :stride
  }
}

// What one try has come to so far. Its times and counts are its own, and not its ride's.
pub data Score {
  ticks: Int = 0,
  false_steps: Int = 0,
  stumbles: Int = 0,
  green: Green = Green {},
  outcome: Outcome? = none,
}

pub type Practice {
  // Where a try at each station starts.
  starts: List<Ride>,
  pub readonly station: Size,
  pub readonly score: Score = Score {},
  // The tries at this station that have ended, and those that ended in a change.
  pub readonly finished: Size = 0,
  pub readonly made: Size = 0,
}
  claim @station < @starts.size and @made <= @finished

pub fn Practice.new(take starts: List<Ride>, station: Size) -> Practice {
  require station < starts.size

  Practice { starts, station }
}

pub fn standard_starts(route: Route) -> List<Ride> {
  List.filled_by(route.stations.size, station => Ride.short_of(route, station))
}

// Keeps the ride as it stands, if its last tick was the first to bring it within a station's
// run-up.
pub fn keep_approach(edit starts: List<Ride>, ride: Ride) {
  spec next = ride.route.stations.get(old starts.size)
  claim if next is some(station) and station.along - ride.mount.along <= 60_000 {
    starts == old starts + [ride]
  } else {
    starts == old starts
  }

  station = ride.route.stations.get(starts.size) else return
  if station.along - ride.mount.along <= run_up { starts.push(ride) }
}

// Begins a try, and returns the ride that it starts from.
pub fn Practice.begin(edit self) -> Ride {
  claim identical(result, @starts[@station])
  claim identical(self, Practice { ..old self, score: Score {} })

  @score = Score {}
  @starts[@station]
}

pub fn Practice.has_next(self) -> Bool { @station + 1 < @starts.size }

pub fn Practice.next(self) -> Practice? {
  if @has_next() { Practice(@starts, @station + 1) } else { none }
}

// Adds a tick to each gauge that's green, and updates the score. Call it just once after each tick.
pub fn Practice.count_tick(edit self, ride: Ride) {
  // Nothing counts once a try has ended.
  claim if old @score.outcome is not none { identical(self, old self) }

  if @score.outcome is not none { return }
  if ride.outcomes.get(@station) is some(:changed(crossing)) {
    // A forgiven press has crossed on this tick, which was as green as that of any other change.
    @score.green.add(crossing.reading())
  } else if ride.reading() is some(reading) {
    @score.green.add(reading)
  }

  @update_score(ride)
}

// Reads the try's time, counts and outcome from the ride. It adds no green time, so a step, which
// takes no tick, needs only this.
pub fn Practice.update_score(edit self, ride: Ride) {
  spec before = old self
  claim if before.score.outcome is not none { identical(self, before) }

  // A try ends just when its station is settled, and is counted once.
  claim if before.score.outcome is none {
    (@score.outcome is none) == (ride.outcomes.size <= @station)
      and @finished == before.finished + (if @score.outcome is none { 0 } else { 1 })
      and @made == before.made + (if @score.outcome is some(:changed(_)) { 1 } else { 0 })
  }

  if @score.outcome is not none { return }
  @score.ticks = ride.ticks - @starts[@station].ticks
  @score.false_steps = ride.false_steps - @starts[@station].false_steps
  @score.stumbles = ride.stumbles - @starts[@station].stumbles
  outcome = ride.outcomes.get(@station) else return
  @finished += 1
  if outcome is :changed(crossing) {
    @made += 1
    @score.outcome = :changed(Crossing { ..crossing, ticks: @score.ticks })
  } else {
    @score.outcome = outcome
  }
}

// Whether the try has ended, and any leap has played out.
pub fn Practice.is_over(self, ride: Ride) -> Bool {
  @score.outcome is not none and ride.seat is not :stepping(_)
}
