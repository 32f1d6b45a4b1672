// One horse: what it's like, how it runs, and how it answers a rider.
import ./footing
import ./ground { Across, Ground, trail_width }
import ./timing { ticks_per_second }

// In millimeters a second. No speed is zero, since nothing in the relay stops.
pub const walk = 1_500
const fastest = 20_000
pub type Speed = Int where walk <= it <= fastest

// Reining slows a horse to a lope, and no further. A horse hardly tires at an easy gallop, which
// is also all that a spent one can manage.
pub const lope = 7_000
pub const easy_gallop = 10_000

// How far a horse is through a stride. Its back is highest at 0, with all four hooves in the air.
pub const full_stride = 10_000
pub type Phase = Int where 0 <= it < full_stride

// With or without a rider, the most that a horse can slow down in a tick, and move sideways.
pub const braking = 70
pub const swerve = 72
pub type Drift = Int where -swerve <= it <= swerve

// The most that a ridden horse's drift changes in a tick.
pub const steering = 9

pub const full_wind = 100_000
pub type Wind = Int where 0 <= it <= full_wind

pub const stumble_ticks = 30
const prints_kept = 24

pub table Hoof | lands_at: Int | is_near: Bool | is_fore: Bool {
  far_hind     | 1_700         | false         | false
  near_hind    | 2_800         | true          | false
  far_fore     | 4_600         | false         | true
  near_fore    | 5_900         | true          | true
}

pub type Shyness = steady | watchful | shy | skittish
pub type Coat = bay | chestnut | black | gray | roan | pinto
pub type StrideLength = Int where 5_000 <= it <= 8_000

pub data Nature {
  name: Text,
  coat: Coat,
  shyness: Shyness,
  stride: StrideLength,
  best_speed: Speed,
}

// What the rider is asking for. 1 means faster, toward the near edge, or a longer stride.
pub type Aid = Int where -1 <= it <= 1
pub data Aids { pace: Aid = 0, steer: Aid = 0, stride: Aid = 0 }

pub data Print { along: Int, across: Int }

pub data Horse {
  // Its place in the relay, from 0.
  number: Int,
  nature: Nature,
  along: Int,
  across: Across,
  speed: Speed,
  phase: Phase = 0,
  wind: Wind = full_wind,
  // How far it moves across the trail in a tick.
  drift: Drift = 0,
  // The ticks until it has recovered from a stumble.
  stumbling: Int = 0,
  // Its latest hoofprints, oldest first.
  prints: List<Print> = [],
}

// A horse keeps its best speed until half its wind is gone, and then fades to an easy gallop.
pub fn Horse.top_speed(self) -> Int {
  half = full_wind / 2
  easy_gallop + (@nature.best_speed - easy_gallop) * min(@wind, half) / half
}

pub fn Horse.speed_toward(self, target: Int, most: Size) -> Speed {
  (@speed + (target - @speed).clamp(-most, most)).clamp(walk, fastest)
}

fn Horse.ease_toward(edit self, target: Int, most: Size) { @speed = @speed_toward(target, most) }

// One tick under a rider. Left alone, a horse holds its speed for as long as it has the wind.
pub fn Horse.obey(edit self, aids: Aids, ground: Ground) {
  claim footing.could_do_alone(old self, self)

  if aids.pace < 0 {
    @ease_toward(lope, braking)
  } else if aids.pace > 0 or @speed > @top_speed() {
    @ease_toward(@top_speed(), 50)
  } else if @speed < lope {
    @ease_toward(lope, 50)
  }

  @drift += (aids.steer * swerve - @drift).clamp(-steering, steering)
  @tire()
  @run(@stride_under(aids.stride), ground)
}

pub fn Horse.stride_under(self, aid: Aid) -> Int { @nature.stride * (100 + 13 * aid) / 100 }

// How much its phase moves on in a tick, in strides of this length.
pub fn Horse.beat(self, stride: Int) -> Int { @speed / ticks_per_second * full_stride / stride }

// Wind goes with the square of the effort, so an even pace gets further than a sprint.
fn Horse.tire(edit self) {
  effort = max(@speed - easy_gallop, 0)
  @wind = max(@wind - 12 - effort * effort / 450_000, 0)
}

// Carries the horse through one tick, in strides of this length.
pub fn Horse.run(edit self, stride: Int, ground: Ground) {
  claim @along > old @along
  claim @number == old @number

  reached = @phase + @beat(stride)
  @along += @speed / ticks_per_second
  @across = (@across + @drift).clamp(0, trail_width)
  if Hoof.all.first_where(hoof => @phase < hoof.lands_at <= reached) is some(hoof) {
    @leave_print(hoof)
  }

  @phase = reached.floor_mod(full_stride)
  @keep_footing(ground)
}

fn Horse.leave_print(edit self, hoof: Hoof) {
  along = @along + (if hoof.is_fore { 900 } else { -300 })
  across = @across + (if hoof.is_near { 130 } else { -130 })
  @prints.push(Print { along, across })
  if @prints.size > prints_kept { _ = @prints.remove(0) }
}

fn Horse.keep_footing(edit self, ground: Ground) {
  if @stumbling > 0 {
    @stumbling -= 1
  } else if ground.trips(@along, @across) {
    @stumbling = stumble_ticks
    @ease_toward(lope, 6_000)
    @wind = max(@wind - full_wind / 10, 0)
  }
}
