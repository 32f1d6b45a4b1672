// A route is the ground and the horses that a seed stands for.
import random { Rng }
import ./ground { Ground, Kind, Obstacle, line_count, trail_width }
import ./horse { Coat, Nature, Shyness }
import ./timing { ticks_per_second }

pub const last_seed = 9_999
pub type Seed = Int where 1 <= it <= last_seed, "Routes are numbered from 1 to 9999."

pub const station_count = 5
const first_station = 130_000
const between_stations = 380_000

// How far a fresh horse runs with the rider before it turns for home.
pub const changing_ground = 310_000
pub const route_length = first_station + station_count * between_stations

// All of a clump's obstacles lie within this much of the trail's length.
pub const clump_length = 6_000

// The mail is due this long after the start.
pub const due_ticks = 155 * ticks_per_second

const horse_names: List<Text> = [
  "Juniper", "Biscuit", "Comet", "Dolly", "Ember", "Flint", "Ginger", "Hazel", "Jasper", "Lark",
  "Maple", "Nettle", "Opal", "Pepper", "Quill", "Rook", "Sage", "Tansy", "Vesper", "Wren",
]

const station_names: List<Text> = [
  "Cold Spring", "Lone Elm", "Plum Creek", "Sand Hill", "Willow Ford", "Dry Fork", "Elk Hollow",
  "Mud Wells", "Red Butte", "Three Crossings", "Cottonwood", "Gopher Flat",
]

const town_names: List<Text> = ["Fort Patience", "Sweetwater", "Prairie Rose", "Fairview", "Amity"]

// The rider starts on the first of these, and the changes get harder along the way.
const shyness_in_order: List<Shyness> = [:steady, :steady, :watchful, :watchful, :shy, :skittish]

pub data Station { name: Text, along: Int, horse: Nature }

pub data Route {
  seed: Seed,
  town: Text,
  first_horse: Nature,
  stations: List<Station>,
  ground: Ground,
}

pub fn Route.new(seed: Seed) -> Route {
  var rng = random.new(seed)
  horses = pick_horses(edit rng)
  names = rng.sample(station_names, station_count)
  stations = List.filled_by(station_count, index => {
    along = first_station + index * between_stations
    Station { name: names[index], along, horse: horses[index + 1] }
  })

  town = town_names[rng.below(town_names.size)]
  Route { seed, town, first_horse: horses[0], ground: lay_ground(edit rng, stations), stations }
}

fn pick_horses(edit rng: Rng) -> List<Nature> {
  names = rng.sample(horse_names, shyness_in_order.size)
  coats = rng.sample(Coat.all, shyness_in_order.size)
  var horses = List<Nature>(), is_long = rng.chance(0.5)
  for index, shyness in shyness_in_order {
    // Long and short striders take turns, so no two horses stay in step by themselves.
    stride = (if is_long { 6_500 } else { 6_000 }) + 100 * rng.below(3)
    best_speed = 15_500 + rng.below(1_500)
    horses.push(Nature { name: names[index], coat: coats[index], shyness, stride, best_speed })
    is_long = not is_long
  }

  horses
}

// Obstacles come in clumps, which thicken toward the town. The stations' yards are kept clear.
fn lay_ground(edit rng: Rng, stations: [Station]) -> Ground {
  var laid = Ground(), along = 70_000
  while along < route_length - 50_000 {
    if not stations.any(station => -40_000 < along - station.along < 60_000) {
      add_clump(edit laid, edit rng, along, tries: 4 + 4 * along / route_length)
    }

    along += 48_000 + rng.below(25_000)
  }

  laid
}

fn add_clump(edit laid: Ground, edit rng: Rng, start: Int, tries: Int) {
  way_past = rng.below(line_count)
  for _ in 0..tries {
    kind = Kind.all[rng.below(Kind.all.size)]
    (along, across) = (start + rng.below(clump_length), rng.below(trail_width))
    if not laid.trips(along, across) { _ = laid.place(Obstacle { kind, along, across }, way_past) }
  }
}
