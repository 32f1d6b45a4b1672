// Which screen is up and what kind of ride is on, and the ways from each to the next.
import router
import ./controls
import ./logbook
import ./news
import ./player
import ./rules/coach
import ./rules/practice { Practice }
import ./rules/ride { Ride }
import ./rules/route { Route, Seed, last_seed }
import ./rules/timing { ticks_per_second }
import ./session { Session }
import ./sound
import ./ticker
import ./touches

const usual_route = 1860

// A touch this soon after a ride or a try has ended was probably meant for a riding control.
const time_to_notice = 500ms

// A timed ride and a try are ridden and paused alike. The first ends when it's delivered, and the
// second with its card.
pub type Phase = title | riding | paused | delivered | card

// Each kind of ride holds its own state, so none of that outlives it.
type Mode =
  // Behind the title, the autopilot shows how it's done.
  | demonstration
  // This keeps the ride as it stood on coming up to each station, for "Practice this".
  | timed(approaches: List<Ride>)
  | practice(Session)

pub var phase = Phase.title
var mode = Mode.demonstration
pub var ride = demonstration(Route(route_in_address() else usual_route))

// This is none unless the ride is a try. The views read it, and not the session, so that a frame
// with no tick doesn't redraw them.
pub live tries: Practice? = if @mode is :practice(session) { session.tries } else { none }

fn route_in_address() -> Seed? { Seed.of(try (try router.query("route")).to_int()) }

pub fn random_route() -> Seed { 1 + Random.below(last_seed) }

// The route goes in the address, so that it can be sent to a friend.
pub fn start(seed: Seed) {
  router.replace("?route={seed}")
  set_out(:timed([]), Ride(Route(seed)))
}

pub fn start_over() {
  if @mode is :practice(session) { begin_try(session) } else { start(@ride.route.seed) }
}

pub fn practice_from_title(route: Route, station: Size) {
  begin_try(Session(:title, Practice(practice.standard_starts(route), station)))
}

pub fn practice_from_slip(station: Size) {
  :timed(approaches) = @mode else panic("only a timed ride has a slip")
  begin_try(Session(:slip(@ride, approaches), Practice(approaches, station)))
}

pub fn practice_next_station() {
  if @mode is :practice(session) and session.at_next_station() is some(next) { begin_try(next) }
}

fn begin_try(take session: Session) {
  new_ride = session.begin_try()
  set_out(:practice(session), new_ride)
}

// Every new ride and try starts here.
fn set_out(take new_mode: Mode, take new_ride: Ride) {
  @mode = new_mode
  @ride = new_ride
  sound.wake()
  news.clear()
  ticker.reset()
  enter(:riding)
}

// Leaves a ride or a try, for the title or for the slip that the try came from.
pub fn leave() {
  if @mode is :practice(session) and session.origin is :slip(delivered, approaches) {
    @ride = delivered
    @mode = :timed(approaches)
    enter(:delivered)
  } else {
    show_title()
  }
}

pub fn show_title() {
  @mode = :demonstration
  @ride = demonstration(@ride.route)
  enter(:title)
}

// A ride that's already at the first station, so that a change is the first thing seen.
fn demonstration(take route: Route) -> Ride {
  var shown = Ride(route)
  while shown.fresh is none { coach.autopilot(edit shown) }
  shown
}

pub fn pause() {
  if @phase == :riding { enter(:paused) }
}

pub fn resume() {
  if @phase == :paused { enter(:riding) }
}

// No control stays held from one phase to the next, and no touch presses anything there. But a try
// starts with whatever keys are down.
fn enter(next: Phase) {
  has_ended = @phase == :riding and next is :card | :delivered
  if next != @phase {
    touches.shut_out(if has_ended { time_to_notice } else { 0ms })
  }

  @phase = next
  controls.release_all()
  if next == :riding and @mode is :practice(session) and session.is_standing_still() {
    controls.hold_keys_that_are_down()
  }
}

task pause_when_left {
  loop {
    await Window.wait_for(["blur", "visibilitychange"])
    controls.forget_keys_that_are_down()
    pause()
  }
}

pub fn step_across() {
  if @phase != :riding { return }
  if edit @mode is :practice(session) {
    session.step_across(edit @ride)
  } else {
    player.step_across(edit @ride)
  }
}

pub fn advance(seconds: F64) {
  if @phase is :paused | :delivered | :card { return }
  real_ticks = seconds * F64(ticks_per_second)
  match edit @mode {
    :demonstration => {
      for _ in 0..ticker.pass(real_ticks) { coach.autopilot(edit @ride) }
      if @ride.is_delivered() { show_title() }
    }
    :timed(approaches) => {
      for _ in 0..ticker.pass(real_ticks) {
        player.tick(edit @ride)
        practice.keep_approach(edit approaches, @ride)
      }

      if @ride.is_delivered() { deliver() }
    }
    :practice(session) => {
      for _ in 0..ticker.pass(session.spend(real_ticks)) { session.tick(edit @ride) }
      if session.tries.is_over(@ride) { show_card() }
    }
  }
}

pub fn deliver() {
  proved require @mode is :timed(_)

  sound.arrival_call()
  logbook.record(@ride)
  enter(:delivered)
}

fn show_card() {
  ticker.reset()
  enter(:card)
}
