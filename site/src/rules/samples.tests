// Horses for the other tests to use.
import ./ground { Across }
import ./horse { Horse, Nature, Phase, Shyness, Speed }

// Unless it's told otherwise, this horse covers 200 mm in a tick, and a stride in 25 ticks.
pub fn sample_horse(
  along: Int = 0,
  across: Across = 5_000,
  speed: Speed = 10_000,
  phase: Phase = 0,
  shyness: Shyness = :steady,
) -> Horse {
  nature = Nature { name: "Sample", coat: :bay, shyness, stride: 5_000, best_speed: 16_000 }
  Horse { number: 0, nature, along, across, speed, phase }
}
