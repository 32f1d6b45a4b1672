// A horse with no rider, which picks its own way and its own pace.
import ./dodge
import ./footing { due_step, has_way_at, keeps_its_way, steps_as_near_as_it_can }
import ./ground { Across, Ground, Line, across_of, trail_width }
import ./horse { Horse, swerve }

pub const frayed_nerves = 1_000
const shy_ticks = 50

const usual_pace = 11_500
const chasing_pace = 14_000

// Two horses that are nearer than this are touching.
pub const body_length = 2_400
pub const body_width = 900

pub type Loose {
  pub readonly horse: Horse,
  // The line that it's on, or making for.
  pub readonly line: Line,
  // It shies when these are frayed, and then for this many more ticks.
  pub readonly nerves: Int = 0,
  pub readonly shying: Int = 0,
  // Where across the trail it would run if nothing were in the way.
  wish: Int,
  ticks: Int = 0,
}

pub spec fn Loose.heads_for_open(self, ground: Ground) -> Bool {
  footing.is_open(ground, @horse.along, across_of(@line))
}

spec fn Loose.has_steered(self, before: Loose, ground: Ground) -> Bool {
  is_startled = before.shying > 0 or @shying > 0
  due = due_step(ground, before.horse, across_of(before.line), is_startled)
  steps_as_near_as_it_can(ground, before.horse, @horse, due)
}

// All that one tick of a loose horse has to do: steer for the line that it had picked, dodge
// whatever it can, and pick an open line from where it lands.
pub spec fn Loose.has_run_well(self, before: Loose, ground: Ground) -> Bool {
  @horse.number == before.horse.number
    and @horse.nature == before.horse.nature
    and @has_steered(before, ground)
    and keeps_its_way(ground, before.horse, @horse)
    and @heads_for_open(ground)
}

pub fn Loose.new(take horse: Horse, wish: Int, ground: Ground) -> Loose {
  claim result.heads_for_open(ground)
  claim result.horse == horse

  line = ground.pick_line(horse.along, horse.across, wish)
  Loose { horse, line, wish }
}

// One tick of a fresh horse, which likes the mount's company but is wary of its rider.
pub fn Loose.run_with(edit self, mount: Horse, ground: Ground) {
  claim @has_run_well(old self, ground)

  @mind_rider(mount)
  target = @pace_beside(mount)
  is_hurried = @shying > 0 or @horse.speed < target - 1_500
  wanted = @horse.speed_toward(target, if is_hurried { 130 } else { 30 })
  @horse.speed = dodge.best_speed(ground, @horse, wanted)
  @advance(ground)
}

// One tick of a horse whose work is done.
pub fn Loose.drop_back(edit self, ground: Ground) {
  claim @has_run_well(old self, ground)

  @horse.speed = dodge.slowed(@horse.speed)
  @advance(ground)
}

pub fn Loose.shy_from(edit self, mount: Horse) {
  away = if @horse.across < mount.across { -2_500 } else { 2_500 }
  @wish = (@horse.across + away).clamp(0, trail_width)
  @shying = shy_ticks
  @nerves = 0
}

pub fn are_touching(a: Horse, b: Horse) -> Bool {
  (a.along - b.along).abs() < body_length and (a.across - b.across).abs() < body_width
}

// Any horse dislikes being rushed at or leaned on. The shyer ones also mind a rider who lingers.
fn Loose.mind_rider(edit self, mount: Horse) {
  is_near =
    (mount.along - @horse.along).abs() < 3_500 and (mount.across - @horse.across).abs() < 2_500
  if not is_near or @shying > 0 {
    @nerves = max(@nerves - 5, 0)
    return
  }

  shyness = Int(@horse.nature.shyness)
  @nerves += shyness
  if (mount.speed - @horse.speed).abs() > 3_000 { @nerves += 6 * (shyness + 1) }
  if are_touching(mount, @horse) { @nerves += 6 * (shyness + 1) }
  if @nerves >= frayed_nerves { @shy_from(mount) }
}

// It settles below the mount's top speed, so that even a spent horse can catch it.
fn Loose.pace_beside(self, mount: Horse) -> Int {
  whim = sway(@ticks, period: 350, reach: 150 * Int(@horse.nature.shyness))
  settled = min(usual_pace, mount.top_speed() - 2_000) + whim
  lead = @horse.along - mount.along
  if @shying > 0 { return settled + 3_000 }
  if lead > 11_000 { return min(settled, mount.speed - 500) }
  if lead < -6_000 { return min(mount.speed + 1_500, chasing_pace) }
  settled
}

// Moves toward the line that it last picked, and then picks again by what it can see from there.
fn Loose.advance(edit self, ground: Ground) {
  spec before = old @horse
  claim @heads_for_open(ground) and @has_steered(old self, ground)
  claim @horse.number == before.number and @horse.nature == before.nature
  claim @shying == max(old @shying - 1, 0)
  claim every until in @horse.along..=before.along + 34_000 {
    if has_way_at(ground, before, before.speed, until) {
      @horse.stumbling <= max(before.stumbling, 0)
        and footing.is_clear(ground, @horse.along, @horse.across)
        and footing.has_way(ground, @horse, until)
    }
  }

  @horse.drift = dodge.best_step(ground, @horse, @wanted_step(ground)) - @horse.across
  @horse.run(@horse.nature.stride, ground)
  @ticks += 1
  @shying = max(@shying - 1, 0)
  whim = sway(@ticks, period: 600, reach: 350 * Int(@horse.nature.shyness))
  @line = ground.pick_line(@horse.along, @horse.across, @wish + whim)
}

// A step toward its line, though it would rather wait than cross close in front of an obstacle.
fn Loose.wanted_step(self, ground: Ground) -> Across {
  claim result == due_step(ground, @horse, across_of(@line), @shying > 0)

  if @horse.across == across_of(@line) { return @horse.across }
  is_urgent = @shying > 0 or ground.is_blocked(@horse.along, @horse.across)
  most = if is_urgent { swerve } else { 22 }
  to = @horse.across + (across_of(@line) - @horse.across).clamp(-most, most)
  if ground.is_rash_move(@horse.along, @horse.across, to) { @horse.across } else { to }
}

// Goes evenly from `reach` to `-reach` and back, once in each period.
fn sway(ticks: Int, period: Int, reach: Int) -> Int {
  (ticks.floor_mod(period) * 4 - 2 * period).abs() * reach / period - reach
}
