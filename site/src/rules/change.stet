// What it takes to step from one horse to another.
import ./horse { Horse, Shyness, full_stride }

pub type Measure = distance | speed | stride

// How far apart two horses are, or may be. The units are the last digits that the gauges show:
// tenths of a meter, tenths of a km/h, and hundredths of a stride. A change is judged on these same
// numbers, so the gauges and the verdict can't disagree by a rounding.
pub data Gap { distance: Int, speed: Int, stride: Int }

pub table limits_for(shyness: Shyness) -> Gap {
  :steady   => Gap { distance: 22, speed: 40, stride: 14 }
  :watchful => Gap { distance: 20, speed: 35, stride: 12 }
  :shy      => Gap { distance: 18, speed: 30, stride: 10 }
  :skittish => Gap { distance: 16, speed: 25, stride: 8 }
}

pub fn Gap.part(self, measure: Measure) -> Int {
  match measure {
    :distance => @distance
    :speed => @speed
    :stride => @stride
  }
}

pub fn Gap.meets(self, limits: Gap, measure: Measure) -> Bool {
  @part(measure) <= limits.part(measure)
}

pub fn Gap.is_within(self, limits: Gap) -> Bool {
  @meets(limits, :distance) and @meets(limits, :speed) and @meets(limits, :stride)
}

// The brief's rule, in the horses' exact positions, speeds and phases.
pub spec fn are_matched(a: Horse, b: Horse, limits: Gap) -> Bool {
  (along, across) = (a.along - b.along, a.across - b.across)
  apart = (a.phase - b.phase).abs()
  along * along + across * across <= (100 * limits.distance) * (100 * limits.distance)
    and (a.speed - b.speed).abs() * 3_600 <= limits.speed * 100_000
    and min(apart, full_stride - apart) * 100 <= limits.stride * full_stride
}

// Each part is rounded up, so that a gauge never shows the horses as closer than they are.
pub fn gap_between(mount: Horse, fresh: Horse) -> Gap {
  (along, across) = (mount.along - fresh.along, mount.across - fresh.across)
  Gap {
    distance: root_rounded_up(along * along + across * across).ceil_div(100),
    speed: ((mount.speed - fresh.speed).abs() * 36).ceil_div(1_000),
    stride: stride_lead(mount, fresh).abs().ceil_div(100),
  }
}

fn root_rounded_up(square: Int) -> Int {
  root = square.isqrt()
  if root * root == square { root } else { root + 1 }
}

// How much sooner the mount's back rises than the fresh horse's, up to half a stride either way.
pub fn stride_lead(mount: Horse, fresh: Horse) -> Int {
  half = full_stride / 2
  (mount.phase - fresh.phase + half).floor_mod(full_stride) - half
}

pub fn can_change(mount: Horse, fresh: Horse) -> Bool {
  claim result == are_matched(mount, fresh, limits_for(fresh.nature.shyness))

  // Whatever the horse, nobody is asked to leap more than 2.5 m, or onto a back that's at its
  // lowest while their own is at its highest.
  claim if result {
    (mount.along - fresh.along).abs() <= 2_500
      and (mount.across - fresh.across).abs() <= 2_500
      and not (2_500 <= (mount.phase - fresh.phase).abs() <= 7_500)
  }

  gap_between(mount, fresh).is_within(limits_for(fresh.nature.shyness))
}

pub table Grade | label: Str {
  seamless      | "Seamless"
  clean         | "Clean"
  narrow        | "Narrow"
}

// A change is graded by whichever measure came nearest to its limit.
pub fn Gap.grade(self, limits: Gap) -> Grade {
  if Measure.all.all(measure => @part(measure) * 100 <= limits.part(measure) * 65) {
    :seamless
  } else if Measure.all.all(measure => @part(measure) * 100 <= limits.part(measure) * 90) {
    :clean
  } else {
    :narrow
  }
}
