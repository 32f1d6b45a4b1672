// What a good rider would do next. The page's hints and the autopilot both start from this.
import ./change { Gap }
import ./dodge
import ./footing { is_in_line }
import ./ground { Ground }
import ./horse { Aid, Aids, Horse, full_stride }
import ./lookout { Warning, is_close_ahead }
import ./loose { body_length, body_width }
import ./ride { Ride, reading_of }

pub type Advice = urge | rein | steer_up | steer_down | lengthen | shorten | hold | step

// The one thing that matters most: first getting close, then the speed, and then the stride.
pub fn advise(mount: Horse, fresh: Horse) -> Advice {
  reading = reading_of(mount, fresh)
  (gap, limits) = (reading.gap, reading.limits)
  if not gap.meets(limits, :distance) { return close_in(mount, fresh) }
  if not gap.meets(limits, :speed) {
    return if mount.speed < fresh.speed { :urge } else { :rein }
  }

  if gap.meets(limits, :stride) { return :step }
  fall_in_step(mount, fresh, limits)
}

pub proof fn advises_step_just_when_it_would_succeed(mount: Horse, fresh: Horse) {
  claim (advise(mount, fresh) == :step) == change.can_change(mount, fresh)
}

// The nearer the fresh horse is, the more gently the rider should be gaining on it.
fn close_in(mount: Horse, fresh: Horse) -> Advice {
  gaining = ((fresh.along - mount.along) * 2 / 3).clamp(-2_500, 2_500)
  too_slow_by = fresh.speed + gaining - mount.speed
  aside = fresh.across - mount.across
  is_wide = aside.abs() > 1_400
  slack = if is_wide { 1_200 } else { 400 }
  if too_slow_by > slack and mount.speed < mount.top_speed() { return :urge }
  if too_slow_by < -slack and mount.speed > horse.lope { return :rein }
  if not is_wide { return :hold }
  if aside < 0 { :steer_up } else { :steer_down }
}

// Whichever stride gets the horses in step sooner. That can be the long way round, since a mount
// with a quick beat may hardly fall back even at its longest stride, and a slow one hardly gain.
fn fall_in_step(mount: Horse, fresh: Horse, limits: Gap) -> Advice {
  ahead = (mount.phase - fresh.phase).floor_mod(full_stride)
  near_enough = limits.stride * full_stride / 100
  (to_lose, to_gain) = (ahead - near_enough, full_stride - ahead - near_enough)
  fresh_beat = fresh.beat(fresh.nature.stride)
  losing = fresh_beat - mount.beat(mount.stride_under(1))
  gaining = mount.beat(mount.stride_under(-1)) - fresh_beat
  if to_lose * gaining < to_gain * losing { :lengthen } else { :shorten }
}

table aids_for(advice: Advice) -> Aids {
  :urge       => Aids { pace: 1 }
  :rein       => Aids { pace: -1 }
  :steer_up   => Aids { steer: -1 }
  :steer_down => Aids { steer: 1 }
  :lengthen   => Aids { stride: 1 }
  :shorten    => Aids { stride: -1 }
  else        => Aids {}
}

// A rider should begin to slow down this far short of a station, to about this speed.
const approach = 45_000
const approach_speed = 12_000

fn advise_between_stations(ride: Ride) -> Advice {
  mount = ride.mount
  if ride.station() is some(station) and station.along - mount.along < approach {
    return if mount.speed > approach_speed { :rein } else { :hold }
  }

  if has_speed_to_spare(mount) { :urge } else { :hold }
}

// On an open trail, the hints urge a rider on for as long as this holds.
pub fn has_speed_to_spare(mount: Horse) -> Bool { mount.speed < mount.top_speed() - 500 }

fn advise_anywhere(ride: Ride) -> Advice {
  ride.fresh.map(fresh => advise(ride.mount, fresh.horse)) else advise_between_stations(ride)
}

pub type Hint = advice(Advice) | warning(Warning) | hold_on

// What to tell the player, who unlike the autopilot has to be told about obstacles.
pub fn hint(ride: Ride) -> Hint {
  spec across = ride.mount.across
  claim (result == :advice(:step)) == ride.is_ready()

  // Only a step outranks an obstacle that's in the mount's path, within 20 m. The warning is of
  // that one or a nearer one.
  claim every one in ride.route.ground.placed {
    if is_close_ahead(one.obstacle, ride.mount) and is_in_line(one.obstacle, across) {
      ride.is_ready() or (result is :warning(given) and given.obstacle.along <= one.obstacle.along)
    }
  }

  // Any warning is the lookout's, which claims that the obstacle is real.
  claim if result is :warning(given) {
    lookout.warning(ride.route.ground, ride.mount, ride.fresh?.horse) == some(given)
  }

  // No other hint steers toward the path of one that's so close, if it's within 1.35 m that way.
  claim every one in ride.route.ground.placed {
    every line in 0..=10_000 {
      if is_close_ahead(one.obstacle, ride.mount) and is_in_line(one.obstacle, line) {
        not (result == :advice(:steer_up) and across - 1_350 <= line <= across)
          and not (result == :advice(:steer_down) and across <= line <= across + 1_350)
      }
    }
  }

  (trail, mount) = (ride.route.ground, ride.mount)
  if ride.is_ready() { return :advice(:step) }
  if lookout.warning(trail, mount, ride.fresh?.horse) is some(warning) { return :warning(warning) }

  // The horses may be matched before the rider is back in the saddle.
  advice = advise_anywhere(ride)
  if ride.seat is :locked_out(_) or advice == :step { return :hold_on }
  if ride.fresh is some(fresh) and lookout.would_be_pushed_into_path(trail, mount, fresh.horse) {
    return :advice(if mount.speed > fresh.horse.speed { :rein } else { :hold })
  }

  steer = aids_for(advice).steer
  :advice(if steer == 0 or lookout.is_safe_to_steer(trail, mount, steer) { advice } else { :hold })
}

// Rides one tick with nobody at the keys, as the title screen does.
pub fn autopilot(edit ride: Ride) {
  mount = ride.mount
  advice = advise_anywhere(ride)
  var aids = aids_for(advice)
  if ride.route.ground.is_blocked(mount.along, mount.across) {
    line = ride.route.ground.pick_line(mount.along, mount.across, mount.across)
    aids.steer = (ground.across_of(line) - mount.across).sign()
  }

  if ride.fresh is some(fresh) and would_lean(mount, aids.steer, fresh.horse) { aids.steer = 0 }
  if advice == :step and is_safe_to_leave(mount, ride.route.ground) { _ = ride.step_across() }
  ride.tick(aids)
}

fn is_safe_to_leave(mount: Horse, trail: Ground) -> Bool {
  mount.stumbling == 0 and dodge.has_way_through(trail, mount)
}

// A horse drifts on for about this far when its rider stops steering.
const overshoot = 300

// Leaning on a horse gains no ground, since the mount gives way, and soon makes it shy.
fn would_lean(mount: Horse, steer: Aid, fresh: Horse) -> Bool {
  aside = fresh.across - mount.across
  (fresh.along - mount.along).abs() < body_length
    and aside.abs() < body_width + overshoot
    and aside.sign() == steer
}
