import math { tau }
import test_tabs { BrowserTab, TestColor, css, role, wait }
import ../playing { start_ride }
import ../rules/ride { Ride }
import ../rules/coach { advised_aids }
import ../rules/samples { fresh_horse }
import ../shadow { Shadowed, are_level }
import ../stills { Still, look_at }

with test_tabs

const directions = 24

// The guides are partly clear, or in shadow, so their colors aren't exact.
fn is_red(color: TestColor) -> Bool { color.r > 150 and 2 * color.r > 5 * color.g }
fn is_blue(color: TestColor) -> Bool { color.b > 130 and color.r < 100 }

fn color_around(still: Still, runner: Horse, direction: Int, radius: F64) -> TestColor {
  angle = F64(direction) / F64(directions) * tau
  still.color_at(still.beside(runner, radius * angle.cos(), radius * angle.sin()))
}

// The directions in which a white line is this far from a horse, and not 12 cm nearer or further.
fn ring_seen_at(still: Still, runner: Horse, radius: F64) -> List<Int> {
  List.filled_by(directions, direction => direction).filter(direction => {
    [-0.12, 0.0, 0.12].all(off => {
      is_white = color_around(still, runner, direction, radius + off).b > 170
      is_white == (off == 0.0)
    })
  })
}

fn expect_ring(still: Still, ride: Ride, radius: F64, is_within: Bool) {
  (mount, fresh) = (ride.mount, fresh_horse(ride))
  apart = F64(mount.along - fresh.along).hypot(F64(mount.across - fresh.across)) / 1000.0
  expect is_within == (apart <= radius)

  // The horses hide some of it.
  seen = ring_seen_at(still, fresh, radius)
  expect seen.size >= directions / 2

  // Green takes the red out of the grass, and white adds to it.
  reddening = seen.map(direction => {
    color_around(still, fresh, direction, radius - 0.12).r
      - color_around(still, fresh, direction, radius + 0.12).r
  })

  usual = reddening.sorted()[seen.size / 2]
  expect if is_within { usual < -30 } else { usual > 0 }
}

// The dot is 12 pixels by 7, and legs may be in front of part of it.
fn expect_dot(still: Still, mount: Horse) {
  (x, y) = still.beside(mount, 0.0, 0.0)
  inside = [(-4.0, 0.0), (4.0, 0.0), (0.0, -2.0), (0.0, 2.0)]
  colors = inside.map(((right, down)) => still.color_at((x + right, y + down)))
  expect colors.count(color => is_red(color)) >= 2
  for (right, down) in inside {
    expect not is_red(still.color_at((x + 2.2 * right, y + 2.5 * down)))
  }
}

// How many of 12 points have this color, on the curve that a horse's back would have traced if it
// were `lag` of a stride out. They start at `tail`, which is a place along the trail.
fn ribbon_seen(
  still: Still,
  runner: Horse,
  tail: Int,
  lag: F64,
  is_ribbon: fn(TestColor) -> Bool,
) -> Int {
  vigor = min(0.3 + F64(runner.speed) / 12_000.0, 1.0)
  List.filled_by(12, step => F64(runner.along - tail + 200 * step) / 1000.0).count(behind => {
    phase = F64(runner.phase) / 10_000.0 - behind * 1000.0 / F64(runner.nature.stride) + lag
    top = 1.6 + 0.25 * vigor * (phase * tau).cos()
    thickness = 0.116 * (1.0 - behind / 8.7)
    is_ribbon(still.color_at(still.above(runner, -behind, top - thickness / 2.0)))
  })
}

// Each ribbon is read behind both horses, though the two may still cross each other.
fn expect_ribbons(still: Still, ride: Ride) {
  (mount, fresh) = (ride.mount, fresh_horse(ride))
  tail = min(mount.along, fresh.along) - 1_900
  for lag in [0.0, -0.1, 0.1] {
    red = ribbon_seen(still, mount, tail, lag, color => is_red(color))
    blue = ribbon_seen(still, fresh, tail, lag, color => is_blue(color))
    expect if lag == 0.0 { red >= 7 and blue >= 7 } else { red <= 5 and blue <= 5 }
  }
}

fn expect_guides(ride: Shadowed, radius: F64, is_within: Bool) {
  look_at(ride, 1280, 800, still => {
    expect_ring(still, ride.twin, radius, is_within)
    expect_dot(still, ride.twin.mount)
    expect_ribbons(still, ride.twin)
  })
}

test "at every station, the ring is at the horse's limit and the ribbons follow the two strides" {
  set_time_limit(10m)
  var ride = Shadowed.timed_ride()
  for radius in [2.2, 2.0, 2.0, 1.8, 1.6] {
    ride.ride_until(advised_aids, twin => are_level(twin))
    expect_guides(ride, radius, is_within: false)
    ride.ride_until(advised_aids, twin => twin.is_ready())
    expect_guides(ride, radius, is_within: true)
    expect ride.step_across() == :crossed
  }
}

const red_sign = TestColor { r: 0xc6, g: 0x2f, b: 0x22, a: 255 }
const brown_sign = TestColor { r: 0x6b, g: 0x5a, b: 0x3a, a: 255 }
const thorn_leaves = TestColor { r: 0x3b, g: 0x5a, b: 0x32, a: 255 }

data Sign { color: TestColor, top: F64 }

// The signs at the right edge of a canvas that's 390 px wide, from the top down.
fn signs_at_edge(tab: BrowserTab) -> List<Sign> {
  var signs = List<Sign>(), above = TestColor {}
  for y in 150..350 by 2 {
    color = tab.color_at(css("canvas"), 366.0, F64(y))
    if color != above and [red_sign, brown_sign].has(color) {
      signs.push(Sign { color, top: F64(y) })
    }

    above = color
  }

  signs
}

fn shows_thorn_level_with(tab: BrowserTab, sign: Sign) -> Bool {
  List.filled_by(97, step => tab.color_at(css("canvas"), F64(4 * step), sign.top)).has(thorn_leaves)
}

test "a sign marks each obstacle that's still off the canvas, in red if it's on my line" {
  set_time_limit(2m)
  tab = start_ride("/?route=1")
  wait(5300ms)
  expect tab.texts(role(:timer)) == ["0:05.3"]
  expect tab.texts(css(".hint")) == ["Thorn bush ahead: steer up"]
  signs = signs_at_edge(tab)
  expect signs.map(sign => sign.color) == [brown_sign, red_sign]
  expect not signs.any(sign => shows_thorn_level_with(tab, sign))

  // Both obstacles are thorn bushes, which take over from their signs.
  wait(1200ms)
  expect signs.all(sign => shows_thorn_level_with(tab, sign)) and signs_at_edge(tab) == []
}
