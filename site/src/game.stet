// The state of the page, and the clock that moves the ride on.
import router
import ./controls
import ./logbook
import ./news
import ./player
import ./rules/coach
import ./rules/horse { ticks_per_second }
import ./rules/practice { Practice }
import ./rules/ride { Ride }
import ./rules/route { Route, Seed, last_seed }
import ./sound
import ./tempo
import ./touches

const usual_route = 1860

// A touch this soon after a ride or a try has ended was probably meant for a riding control.
const time_to_notice = 500ms

// Behind the title, the autopilot shows how it's done. A try is ridden and paused as a timed ride
// is, but it's never delivered, and ends with its card.
pub type Phase = title | riding | paused | delivered | card

pub var phase = Phase.title
pub var ride = demonstration(Route(route_in_address() else usual_route))

// The part of a tick that has passed since the last one. The rules move in whole ticks, so a ride
// is the same at any frame rate.
pub var part_tick = 0.0

// This is none unless the ride is a try at one change.
pub var tries: Practice? = none

// The timed ride as it stood on coming up to each station, and as it ended if its slip has been
// left for practice.
var approaches: List<Ride> = []
var on_slip: Ride? = none

// A try stands still at first. This is for how much longer, in ticks of real time.
var still_ticks = 0.0

fn route_in_address() -> Seed? { Seed.of(try (try router.query("route")).to_int()) }

pub fn random_route() -> Seed { 1 + Random.below(last_seed) }

pub fn start_over() {
  if @tries is none { start(@ride.route.seed) } else { begin_try() }
}

// The route goes in the address, so that it can be sent to a friend.
pub fn start(seed: Seed) {
  router.replace("?route={seed}")
  @tries = none
  @approaches = []
  @ride = Ride(Route(seed))
  set_out()
}

pub fn practice_from_title(route: Route, station: Size) {
  @tries = Practice(practice.standard_starts(route), station)
  begin_try()
}

pub fn practice_from_slip(station: Size) {
  @on_slip = @ride
  @tries = Practice(@approaches, station)
  begin_try()
}

pub fn practice_next_station() {
  next = @tries?.next() else return
  @tries = next
  begin_try()
}

fn begin_try() {
  if edit @tries is some(tries) { @ride = tries.begin() }
  @still_ticks = F64(ticks_per_second)
  set_out()
}

// Every new ride and try starts here.
fn set_out() {
  sound.wake()
  news.clear()
  @part_tick = 0.0
  enter(:riding)
}

// Leaves a ride or a try, for the title or for the slip that the try came from.
pub fn leave() {
  delivered = @on_slip.take() else return show_title()
  @tries = none
  @ride = delivered
  enter(:delivered)
}

pub fn show_title() {
  @tries = none
  @ride = demonstration(@ride.route)
  enter(:title)
}

// A ride that's already at the first station, so that a change is the first thing seen.
fn demonstration(take route: Route) -> Ride {
  var shown = Ride(route)
  while shown.fresh is none { coach.autopilot(edit shown) }
  shown
}

pub fn pause() {
  if @phase == :riding { enter(:paused) }
}

pub fn resume() {
  if @phase == :paused { enter(:riding) }
}

// No control stays held from one phase to the next, and no touch presses anything there. But a try
// starts with whatever keys are down.
fn enter(next: Phase) {
  has_ended = @phase == :riding and next is :card | :delivered
  if next != @phase {
    touches.shut_out(if has_ended { time_to_notice } else { 0ms })
  }

  @phase = next
  controls.release_all()
  if next == :riding and @tries is not none and @still_ticks > 0.0 {
    controls.hold_keys_that_are_down()
  }
}

task pause_when_left {
  loop {
    await Window.wait_for(["blur", "visibilitychange"])
    controls.forget_keys_that_are_down()
    pause()
  }
}

pub fn step_across() {
  if @phase != :riding { return }
  player.step_across(edit @ride)
  if edit @tries is some(tries) { tries.note(@ride) }
}

fn ride_one_tick() {
  player.tick(edit @ride)
  if edit @tries is some(tries) {
    tries.note_tick(@ride)
  } else {
    practice.note_approach(edit @approaches, @ride)
  }
}

pub fn advance(seconds: F64) {
  if @phase is :paused | :delivered | :card { return }
  real_ticks = seconds * F64(ticks_per_second)
  @part_tick += if @tries is none { real_ticks } else { ticks_of_try(real_ticks) }
  while @part_tick >= 1.0 and not is_try_over() {
    @part_tick -= 1.0
    if @phase == :title { coach.autopilot(edit @ride) } else { ride_one_tick() }
  }

  if is_try_over() {
    @part_tick = 0.0
    enter(:card)
  } else if @tries is none and @ride.is_delivered() {
    if @phase == :title { show_title() } else { deliver() }
  }
}

// Real time first uses up a try's still second, and then passes at the chosen tempo.
fn ticks_of_try(real_ticks: F64) -> F64 {
  stood = min(real_ticks, @still_ticks)
  @still_ticks -= stood
  (real_ticks - stood) * tempo.chosen.rate
}

fn is_try_over() -> Bool { @tries is some(tries) and tries.is_over(@ride) }

pub fn deliver() {
  proved require @tries is none

  sound.arrival_call()
  logbook.record(@ride)
  enter(:delivered)
}
