// What the page says to the rider along the way.
import ./rules/change { Measure }
import ./rules/coach { Advice }
import ./rules/ground { Kind }
import ./rules/horse { Horse }
import ./rules/lookout { Way }
import ./rules/ride { Reading, Ride }
import ./words

// The hint starts counting down when a fresh horse has this little ground left.
const last_chance = 100_000

pub fn next_move(ride: Ride) -> Text {
  claim (result == "Step across!") == ride.is_ready()

  match coach.hint(ride) {
    :warning(warning) => "{obstacle_name(warning.obstacle.kind)} ahead: {way_round(warning.way)}"
    :hold_on => "Hold on!"
    :advice(advice) => if ride.fresh is none { onward(advice, ride) } else { chase(advice, ride) }
  }
}

table obstacle_name(kind: Kind) -> Str {
  :boulder => "Boulder"
  :thorn   => "Thorn bush"
  :stump   => "Stump"
}

table way_round(way: Way) -> Str {
  :steer_up            => "steer up"
  :steer_down          => "steer down"
  :rein                => "rein in"
  :rein_and_steer_up   => "rein in and steer up"
  :rein_and_steer_down => "rein in and steer down"
}

// Whether a hint needs smaller type to fit a phone. That's a warning that asks for two keys, and no
// other hint has an "and".
pub fn is_long(hint: Str) -> Bool { hint.contains(" and ") }

fn onward(advice: Advice, ride: Ride) -> Text {
  station = ride.station() else return "Ride for the post office!"
  ahead = "{station.name} in {words.distance(station.along - ride.mount.along)}"
  match advice {
    :urge => "{ahead}: urge on"
    :rein => "{ahead}: rein in"
    else => ahead
  }
}

fn chase(advice: Advice, ride: Ride) -> Text {
  if advice != :step and ride.ground_left() is some(left) and left <= last_chance {
    return "{wording(advice)} ({words.distance(left)} left)"
  }

  wording(advice)
}

table wording(advice: Advice) -> Str {
  :urge       => "Urge on"
  :rein       => "Rein in"
  :steer_up   => "Steer up"
  :steer_down => "Steer down"
  :lengthen   => "Lengthen your stride"
  :shorten    => "Shorten your stride"
  :hold       => "Hold this pace"
  :step       => "Step across!"
}

pub fn praise(reading: Reading, new_mount: Horse) -> Text {
  "{reading.gap.grade(reading.limits).label} change! {new_mount.nature.name} has the mail."
}

pub fn excuse(reading: Reading) -> Text {
  unmet = Measure.all.filter(measure => not reading.gap.meets(reading.limits, measure))
  faults = unmet.map(measure => "{words.amount(reading.gap, measure)} {fault(measure)}")
  "Not yet: {faults.join(", ")}."
}

table fault(measure: Measure) -> Str {
  :distance => "apart"
  :speed    => "off the pace"
  :stride   => "out of step"
}
