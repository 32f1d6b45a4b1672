// How a horse holds itself in one frame of its gallop.
import math { pi, tau }
import ../rules/horse { Coat, Hoof, Horse, full_stride, full_wind, stumble_ticks }
import ../rules/timing { ticks_per_second }
import ./camera { meters }
import ./shapes { mix }

pub data Pose {
  coat: Coat,
  along: F64,
  across: F64,
  // From 0 to 1 through a stride.
  phase: F64 = 0.0,
  // From 0 for a standing horse to 1 for a galloping one.
  vigor: F64 = 0.0,
  // From 0 to 1 through a stumble.
  stumble: F64 = 0.0,
  // An angle, which is up for a startled horse and down for a tired one.
  head_lift: F64 = 0.0,
}

// Carries the horse on by part of a tick, so that it moves smoothly at any frame rate.
pub fn Pose.new(runner: Horse, part_tick: F64) -> Pose {
  covered = meters(runner.speed / ticks_per_second) * part_tick
  stumbled = F64(stumble_ticks - runner.stumbling) + part_tick
  Pose {
    coat: runner.nature.coat,
    along: meters(runner.along) + covered,
    across: meters(runner.across),
    phase: F64(runner.phase) / F64(full_stride) + covered / meters(runner.nature.stride),
    vigor: min(0.3 + meters(runner.speed) / 12.0, 1.0),
    stumble: if runner.stumbling > 0 { stumbled / F64(stumble_ticks) } else { 0.0 },
    head_lift: min(F64(runner.wind) / F64(full_wind) - 0.5, 0.0) * 0.6,
  }
}

// Goes from 1 to -1 and back in each stride, `lag` of a stride behind the horse's back.
pub fn Pose.wave(self, lag: F64) -> F64 { ((@phase - lag) * tau).cos() * @vigor }

// How far the back is above its standing height.
pub fn Pose.rise(self) -> F64 { 0.11 * @wave(0.0) + 0.55 * (@stumble * pi).sin() }

pub fn Pose.pitch(self) -> F64 { 0.07 * @wave(0.2) + 0.3 * (@stumble * tau).sin() }

pub fn Pose.neck(self) -> F64 { 0.2 - 0.42 * @vigor + 0.09 * @wave(0.1) + @head_lift }

// The angles of a leg's four bones from the top down, in degrees forward of straight down. There's
// a row for each eighth of a stride, from the moment that the hoof lands.
const fore_gallop = [
  [15, 32, 32, 42],
  [-25, 2, -2, 55],
  [-50, -32, -32, -15],
  [-50, -35, -70, -120],
  [-35, -5, -95, -150],
  [-10, 42, -62, -120],
  [20, 74, -2, -48],
  [30, 62, 54, 40],
]

const hind_gallop = [
  [52, -5, 32, 45],
  [32, -42, 8, 48],
  [-5, -52, -28, -15],
  [-22, -68, -54, -85],
  [-8, -80, -44, -110],
  [25, -72, 0, -80],
  [55, -44, 44, -20],
  [64, -14, 52, 40],
]

const fore_standing = [-20, 0, 0, 25]
const hind_standing = [18, -32, -2, 25]

// A bone's angle in radians.
pub fn Pose.bone_angle(self, hoof: Hoof, bone: Int) -> F64 {
  (gallop, standing) = if hoof.is_fore {
    (fore_gallop, fore_standing)
  } else {
    (hind_gallop, hind_standing)
  }

  eighths = (@phase - F64(hoof.lands_at) / F64(full_stride)).floor_mod(1.0) * 8.0
  row = eighths.floor().to_int_clamped(0, 7)
  galloping = mix(F64(gallop[row][bone]), F64(gallop[(row + 1) % 8][bone]), eighths - F64(row))
  mix(F64(standing[bone]), galloping, @vigor).to_radians()
}
