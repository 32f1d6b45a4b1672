// Horses and ground for the other tests to use.
import ./ground { Across, Ground, Line, Obstacle }
import ./horse { Horse, Nature, Phase, Shyness, Speed }
import ./ride { Ride }

// Unless it's told otherwise, this horse covers 200 mm in a tick, and a stride in 25 ticks.
pub fn sample_horse(
  along: Int = 0,
  across: Across = 5_000,
  speed: Speed = 10_000,
  phase: Phase = 0,
  shyness: Shyness = :steady,
) -> Horse {
  nature = Nature { name: "Sample", coat: :bay, shyness, stride: 5_000, best_speed: 16_000 }
  Horse { number: 0, nature, along, across, speed, phase }
}

pub fn fresh_horse(ride: Ride) -> Horse { ride.fresh?.horse else panic("no horse is loose") }

// A boulder at each place, along and across. Unless it's told otherwise, the way past is at the
// near edge, which leaves room for anything up to 7.5 m across.
pub fn boulders(places: [(Int, Across)], way_past: Line = 16) -> Ground {
  var trail = Ground()
  for (along, across) in places {
    expect trail.place(Obstacle { kind: :boulder, along, across }, way_past)
  }

  trail
}
