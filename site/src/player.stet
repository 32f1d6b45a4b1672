// What the player does to a ride, with the sounds and messages that come of it. A timed ride and a
// try both go through here.
import ./controls
import ./hints
import ./news
import ./rules/ride { Ride }
import ./sound

// One tick, under the controls that are held.
pub fn tick(edit ride: Ride) {
  before = counts_of(ride)
  ride.tick(controls.aids)
  sound.hoofbeats(ride.mount, pitch: 210.0, volume: 0.2)
  if ride.fresh is some(fresh) { sound.hoofbeats(fresh.horse, pitch: 330.0, volume: 0.13) }
  report_since(before, ride)
}

pub fn step_across(edit ride: Ride) {
  before = counts_of(ride)
  _ = ride.step_across()
  report_since(before, ride)
}

// Whatever is worth reporting adds to one of these. So a change is noticed in the same way, whether
// it comes at a press, or in a later tick because the press was forgiven.
data Counts { stumbles: Int, false_steps: Int, outcomes: Size }

fn counts_of(ride: Ride) -> Counts {
  Counts { stumbles: ride.stumbles, false_steps: ride.false_steps, outcomes: ride.outcomes.size }
}

fn report_since(before: Counts, ride: Ride) {
  if ride.stumbles > before.stumbles { sound.thud() }
  if ride.false_steps > before.false_steps and ride.reading() is some(reading) {
    sound.thud()
    news.announce(hints.excuse(reading), :warning)
  }

  outcome = ride.outcomes.get(before.outcomes) else return
  match outcome {
    :changed(crossing) => {
      sound.change_call()
      news.announce(hints.praise(crossing.reading(), crossing.to), :success)
    }
    :missed => {
      name = ride.route.stations[before.outcomes].horse.name
      news.announce("Too late. {name} has turned for home.", :warning)
    }
    :skipped => return
  }
}
