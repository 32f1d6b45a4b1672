// One ride, from the start to the town. Only this file can change which horse carries the mail.
import ./change { Gap, are_matched, can_change, gap_between, limits_for }
import ./footing
import ./ground { across_of, trail_width }
import ./horse { Aids, Horse, Nature, easy_gallop, full_wind, walk }
import ./loose { Loose, are_touching, body_width }
import ./route { Route, Station, changing_ground, route_length }

part proofs/ride

// A groom lets go when the rider is this far short of the station.
const release_lead = 17_000

// Where across the trail a ride starts.
const starting_line = 6_000

// A try at one change starts this far short of its station.
pub const run_up = 60_000

pub const step_ticks = 26
pub const lockout_ticks = 50

// A press is forgiven for this long after a step would have succeeded,
const grace_ticks = 25

// and then waits this long for the next chance.
const waiting_ticks = 50

// A leap, or the lockout after a false step, lasts some ticks, and these hold how many are left.
// They're only for show and delay: the mail changes horses in the instant that a step begins.
pub type Seat = steady | stepping(Int) | locked_out(Int)

// Both horses, as they were at the moment of a change.
pub data Crossing { from: Horse, to: Horse, ticks: Int }

// A ride that starts partway along has skipped the stations that are behind it.
pub type Outcome = changed(Crossing) | missed | skipped

pub type Attempt = crossed | forgiven | false_step | ignored

pub type Ride {
  pub readonly route: Route,
  // The horse that carries the rider and the mailbag. No other field says where either of them is.
  pub readonly mount: Horse,
  // The horse to change to, and the last one to be left behind.
  pub readonly fresh: Loose? = none,
  pub readonly spare: Loose? = none,
  // How it went at each station so far.
  pub readonly outcomes: List<Outcome> = [],
  pub readonly seat: Seat = :steady,
  pub readonly ticks: Int = 0,
  pub readonly false_steps: Int = 0,
  pub readonly stumbles: Int = 0,
  // The last tick that went by with a chance to step across.
  ready_at: Int? = none,
  // The tick of a forgiven press, for as long as it's waiting.
  pressed_at: Int? = none,
}
  // The horse with the mail is never also running loose, and no horse is loose twice over.
  claim @mount.number <= @outcomes.size
  claim if @fresh is some(fresh) { fresh.horse.number == @outcomes.size + 1 }
  claim if @spare is some(spare) {
    spare.horse.number != @mount.number and spare.horse.number <= @outcomes.size
  }
  // Every change on the slip was within the limits of its station's horse,
  claim every index, outcome in @outcomes {
    if outcome is :changed(crossing) {
      @route.stations.get(index)?.horse == some(crossing.to.nature)
        and are_matched(crossing.from, crossing.to, limits_for(crossing.to.nature.shyness))
    }
  }
  // and the mail is on the horse of the last one, or on the one it set out on if there's been none.
  claim @mount.number == 0 or (@mount.number > 0 and @outcomes[@mount.number - 1] != :missed)
  claim every index, outcome in @outcomes { index < @mount.number or outcome == :missed }
  claim every index in 1..@outcomes.size {
    @outcomes[index] != :skipped or @outcomes[index - 1] == :skipped
  }
  // The fresh horse is the station's own, so it's judged by the limits that were shown beforehand.
  claim if @fresh is some(fresh) {
    @route.stations.get(@outcomes.size)?.horse == some(fresh.horse.nature)
  }
  // Every loose horse is always making for open ground.
  claim if @fresh is some(fresh) { fresh.heads_for_open(@route.ground) }
  claim if @spare is some(spare) { spare.heads_for_open(@route.ground) }
  // A press waits no more than a second, only while there's a horse, and never lets a chance go by.
  claim if @pressed_at is some(at) {
    0 <= @ticks - at <= 50
      and @seat == :steady
      and @fresh is some(fresh)
      and not can_change(@mount, fresh.horse)
  }

pub fn Ride.new(take route: Route) -> Ride {
  mount = Horse {
    number: 0,
    nature: route.first_horse,
    along: 0,
    across: starting_line,
    speed: easy_gallop,
  }

  Ride { route, mount }
}

// A ride that starts a run-up short of this station, on the horse from the one before.
pub fn Ride.short_of(take route: Route, station: Size) -> Ride {
  require station < route.stations.size
  spec mount = result.mount
  claim result.route == route and result.station() == some(route.stations[station])
  claim mount.along == route.stations[station].along - 60_000
  claim mount.nature
    == if station == 0 { route.first_horse } else { route.stations[station - 1].horse }
  claim mount.speed == 10_000 and 2 * mount.wind == full_wind
  claim every outcome in result.outcomes { outcome == :skipped }

  // No obstacle is beside it, or on its line within 36 m.
  claim mount.drift == 0 and footing.is_open(route.ground, mount.along, mount.across)

  along = route.stations[station].along - run_up
  horse = Horse {
    number: station,
    nature: if station == 0 { route.first_horse } else { route.stations[station - 1].horse },
    along,
    across: across_of(route.ground.pick_line(along, starting_line, starting_line)),
    speed: easy_gallop,
    wind: full_wind / 2,
  }

  Ride { route, mount: horse, outcomes: List.filled(station, Outcome.skipped) }
}

pub fn Ride.is_delivered(self) -> Bool { @mount.along >= route_length }

pub fn Ride.changes_made(self) -> Int { @outcomes.count(outcome => outcome is :changed(_)) }

// The station whose horse is running loose, or else the next one to come.
pub fn Ride.station(self) -> Station? { @route.stations.get(@outcomes.size) }

// The next station, while its groom still has hold of the horse.
pub fn Ride.waiting_station(self) -> Station? {
  if @fresh is none { @station() } else { none }
}

// How far the rider has left in which to make this change.
pub fn Ride.ground_left(self) -> Int? {
  (try @route.stations.get(@outcomes.size)).along + changing_ground - @mount.along
}

// What the gauges show.
pub data Reading { gap: Gap, limits: Gap }

pub fn reading_of(mount: Horse, fresh: Horse) -> Reading {
  Reading { gap: gap_between(mount, fresh), limits: limits_for(fresh.nature.shyness) }
}

// What the gauges showed at the moment of the change.
pub fn Crossing.reading(self) -> Reading { reading_of(@from, @to) }

pub fn Ride.reading(self) -> Reading? { @fresh.map(fresh => reading_of(@mount, fresh.horse)) }

// The limits that the gauges show, from well before the station until the change is over.
pub fn Ride.limits(self) -> Gap? {
  claim if @reading() is some(shown) { result == some(shown.limits) }
  claim result == @station().map(station => limits_for(station.horse.shyness))

  @station().map(station => limits_for(station.horse.shyness))
}

// Whether the page lights up to say that now is the moment.
pub fn Ride.is_ready(self) -> Bool {
  @seat == :steady and @fresh is some(fresh) and can_change(@mount, fresh.horse)
}

// Whether a forgiven press is waiting for the next chance.
pub fn Ride.is_press_waiting(self) -> Bool { @pressed_at is not none }

// The rider tries to step across. If the horses aren't matched, the rider stays in the saddle. A
// press that's only a moment late then waits for the next chance, and any other makes the fresh
// horse shy.
pub fn Ride.step_across(edit self) -> Attempt {
  spec before = old self

  // A change succeeds just when a seated rider sees all three readings within their limits,
  claim (result == :crossed)
    == (before.seat == :steady
      and before.reading() is some(shown)
      and shown.gap.distance <= shown.limits.distance
      and shown.gap.speed <= shown.limits.speed
      and shown.gap.stride <= shown.limits.stride)

  // and the horses really are that close, before any rounding.
  claim if result == :crossed and before.reading() is some(shown) {
    are_matched(before.mount, @mount, shown.limits)
  }

  claim (result == :crossed) == before.is_ready()

  // The mail goes to the fresh horse and leaves the old one, or else it stays where it was.
  claim if result == :crossed {
    before.fresh?.horse == some(@mount) and @spare?.horse == some(before.mount) and @fresh is none
  } else {
    @mount == before.mount and @outcomes == before.outcomes
  }

  // The slip gets the two horses as they were at that moment, and a step takes no time.
  claim @ticks == before.ticks
  claim if result == :crossed {
    @outcomes
      == before.outcomes
        + [Outcome.changed(Crossing { from: before.mount, to: @mount, ticks: @ticks })]
  }

  // No step moves an obstacle, and a failed one moves no loose horse or its line.
  claim @route == before.route
  claim if result != :crossed {
    @fresh?.horse == before.fresh?.horse
      and @fresh?.line == before.fresh?.line
      and @spare == before.spare
  }

  // Any other press by a seated rider, with a horse to go to and no press waiting, is forgiven if
  // there was a chance in the last 25 ticks, and is otherwise a false step.
  spec is_amiss = before.seat == :steady
    and before.fresh is not none
    and not before.is_ready()
    and not before.is_press_waiting()
  spec is_just_late = before.ready_at is some(at) and before.ticks - at <= 25
  claim (result == :forgiven) == (is_amiss and is_just_late)
  claim (result == :false_step) == (is_amiss and not is_just_late)

  // Only a false step is counted, startles the horse or locks the rider out, and only a forgiven
  // press starts a wait.
  claim @false_steps == before.false_steps + (if result == :false_step { 1 } else { 0 })
  claim @ready_at == before.ready_at
  claim match result {
    :forgiven => identical(self, Ride { ..before, pressed_at: before.ticks })
    :ignored => identical(self, before)
    :crossed | :false_step => @pressed_at is none
  }

  if @seat != :steady { return :ignored }
  var fresh = @fresh else return :ignored
  if not can_change(@mount, fresh.horse) {
    if @is_press_waiting() { return :ignored }
    if @ready_at is some(at) and @ticks - at <= grace_ticks {
      @pressed_at = @ticks
      return :forgiven
    }

    fresh.shy_from(@mount)
    @fresh = fresh
    @seat = :locked_out(lockout_ticks)
    @false_steps += 1
    return :false_step
  }

  @outcomes.push(:changed(Crossing { from: @mount, to: fresh.horse, ticks: @ticks }))
  nearest_edge = if @mount.across < fresh.horse.across { 0 } else { trail_width }
  @spare = Loose(@mount, nearest_edge, @route.ground)
  @mount = fresh.horse
  @fresh = none
  @seat = :stepping(step_ticks)
  :crossed
}

// The horses move, and then a press that's waiting is made again if it would now succeed.
pub fn Ride.tick(edit self, aids: Aids) {
  spec before = old self
  spec moved = before.with_horses_moved(aids)
  spec is_good = before.pressed_at is some(at) and moved.ticks - at <= 50

  // The tick ends with an ordinary step just if a press from the last second can make one. If not,
  // that press waits on for as long as the horse stays.
  claim if is_good and moved.is_ready() {
    identical(self, moved.after_step())
  } else {
    pressed_at = if is_good and moved.fresh is not none { before.pressed_at } else { none }
    identical(self, Ride { ..moved, pressed_at })
  }

  // A chance that goes by is remembered, and time alone makes no false step.
  claim @ready_at == if before.is_ready() { some(before.ticks) } else { before.ready_at }
  claim @false_steps == before.false_steps

  // The mail never changes horses without a press in the last second.
  claim @mount.number == before.mount.number
    or (before.pressed_at is some(at) and 0 < @ticks - at <= 50)

  if @is_ready() { @ready_at = @ticks }
  waiting = @pressed_at.take()
  @move_horses(aids)
  if waiting is some(at) and @ticks - at <= waiting_ticks and @fresh is not none {
    if @is_ready() { _ = @step_across() } else { @pressed_at = at }
  }
}

spec fn Ride.with_horses_moved(self, aids: Aids) -> Ride {
  ready_at = if @is_ready() { some(@ticks) } else { @ready_at }
  var moved = Ride { ..self, ready_at, pressed_at: none }
  moved.move_horses(aids)
  moved
}

spec fn Ride.after_step(self) -> Ride {
  var stepped = self
  _ = stepped.step_across()
  stepped
}

fn Ride.move_horses(edit self, aids: Aids) {
  proved require @pressed_at is none

  // Time alone never moves the mail to another horse, and the mail never stops short of the town.
  claim @mount.number == old @mount.number and @mount.nature == old @mount.nature
  claim old @is_delivered() or @mount.along > old @mount.along

  // The clock counts every tick until then, and time adds nothing to the slip but a missed horse.
  claim @ticks == old @ticks + (if old @is_delivered() { 0 } else { 1 })
  claim @outcomes == old @outcomes or @outcomes == old @outcomes + [Outcome.missed]

  // Each loose horse takes its turn, on the same ground. The one that was left behind is forgotten
  // only when a fresh one turns for home and takes its place.
  spec before = old self
  claim @route == before.route
  claim if not before.is_delivered() and before.fresh is some(earlier) {
    (if @fresh is none { @spare } else { @fresh }) is some(later)
      and later.has_run_well(earlier, @route.ground)
  }

  claim if not before.is_delivered() and before.spare is some(earlier) {
    @outcomes == before.outcomes + [Outcome.missed]
      or (@spare is some(later) and later.has_run_well(earlier, @route.ground))
  }

  // A fresh horse stays until the mount reaches its flag, 310 m past its station, and no longer.
  claim if not before.is_delivered() and before.fresh is not none {
    before.station() is some(station)
      and (@fresh is none) == (@mount.along >= station.along + 310_000)
      and (@fresh is none) == (@outcomes != before.outcomes)
  }

  if @is_delivered() { return }
  @ticks += 1
  @seat = @seat.settled()
  @mount.obey(aids, @route.ground)
  if @mount.stumbling == horse.stumble_ticks { @stumbles += 1 }
  if edit @spare is some(spare) { spare.drop_back(@route.ground) }
  if edit @fresh is some(fresh) {
    fresh.run_with(@mount, @route.ground)
    make_room(edit @mount, fresh.horse)
  }

  @release_horse()
  @turn_horse_home()
}

fn Seat.settled(self) -> Seat {
  match self {
    :stepping(left) if left > 1 => :stepping(left - 1)
    :locked_out(left) if left > 1 => :locked_out(left - 1)
    else => :steady
  }
}

// It's always the mount that gives way, so a rider can't push a loose horse into an obstacle.
fn make_room(edit mount: Horse, other: Horse) {
  if not are_touching(mount, other) { return }
  clear = other.across + (if mount.across < other.across { -body_width } else { body_width })
  mount.across = (mount.across + (clear - mount.across).clamp(-150, 150)).clamp(0, trail_width)
}

// A groom holds the horse by the far edge. Once it's let go it makes for a line nearer the middle,
// which leaves a rider room to draw alongside on either side.
pub const yard_across = 1_000
const fresh_horse_line = 4_000

fn Ride.release_horse(edit self) {
  station = @waiting_station() else return
  if @mount.along < station.along - release_lead { return }
  released = Horse {
    number: @outcomes.size + 1,
    nature: station.horse,
    along: station.along,
    across: yard_across,
    speed: walk,
  }

  @fresh = Loose(released, fresh_horse_line, @route.ground)
}

fn Ride.turn_horse_home(edit self) {
  proved require @pressed_at is none

  if @fresh is not none and @ground_left() is some(left) and left <= 0 {
    @spare = @fresh.take()
    @outcomes.push(:missed)
  }
}
