// The trail, what stands on it, and which parts of it are open.
//
// The rules measure in whole millimeters. `along` runs from the start toward the town, and `across`
// from the far edge of the trail to the near one.
import ./footing

pub const trail_width = 10_000

// How far ahead a horse can see an obstacle.
pub const sight = 36_000

// An obstacle still counts as visible until the horse's tail is well past it.
const rear_sight = 2_500

// No obstacle trips a horse whose middle is this far before or after its own.
pub const longest_reach = 2_000

// The room that a horse wants between its spine and an obstacle's edge.
const berth = 700

// A horse needs about this much ground in which to pass in front of an obstacle.
pub const turning_room = 12_000

pub type Across = Int where 0 <= it <= trail_width

// A loose horse runs on one of these lines, which are half a meter apart. The outer ones leave
// room for a rider between them and the trail's edge.
pub const line_count = 17
pub type Line = Int where 0 <= it < line_count

pub fn across_of(line: Line) -> Across { 1_000 + 500 * line }

pub table Kind | radius: Int {
  boulder      | 800
  thorn        | 700
  stump        | 500
}

pub data Obstacle { kind: Kind, along: Int, across: Across }

pub fn Obstacle.is_visible_from(self, along: Int) -> Bool {
  along - rear_sight <= @along <= along + sight
}

pub fn Obstacle.blocks(self, across: Across) -> Bool {
  (@across - across).abs() < @kind.radius + berth
}

// A horse whose spine passes nearer than this to an obstacle's middle runs over it.
pub fn Obstacle.half_path(self) -> Int { @kind.radius + 150 }

pub fn Obstacle.is_in_path(self, across: Int) -> Bool { (@across - across).abs() < @half_path() }

// Whether some part of a horse at `along` is level with the obstacle.
pub fn Obstacle.is_beside(self, along: Int) -> Bool {
  (@along - along).abs() < @kind.radius + 1_200
}

pub fn Obstacle.trips(self, along: Int, across: Across) -> Bool {
  // Nothing trips a horse unseen, or on ground that looked open.
  claim if result { @is_visible_from(along) and @blocks(across) }

  @is_beside(along) and @is_in_path(across)
}

// An obstacle, and a line that leads past it and all its neighbors.
pub data Placed { obstacle: Obstacle, way_past: Line }

fn leaves_way_past(one: Placed, other: Placed) -> Bool {
  (one.obstacle.along - other.obstacle.along).abs() > sight + rear_sight
    or not one.obstacle.blocks(across_of(other.way_past))
}

pub type Ground { pub readonly placed: List<Placed> }
  // This is why the trail is never walled off.
  claim every one in @placed {
    every other in @placed { leaves_way_past(one, other) }
  }

pub fn Ground.new() -> Ground { Ground { placed: [] } }

// Returns false, and leaves the obstacle out, if it would close a way past.
pub fn Ground.place(edit self, obstacle: Obstacle, way_past: Line) -> Bool {
  added = Placed { obstacle, way_past }
  fits = leaves_way_past(added, added)
    and @placed.all(other => leaves_way_past(added, other) and leaves_way_past(other, added))
  if fits { @placed.push(added) }
  fits
}

pub fn Ground.visible_from(self, along: Int) -> List<Placed> {
  @placed.filter(one => one.obstacle.is_visible_from(along))
}

pub fn Ground.is_blocked(self, along: Int, across: Across) -> Bool {
  @placed.any(one => one.obstacle.is_visible_from(along) and one.obstacle.blocks(across))
}

pub fn Ground.trips(self, along: Int, across: Across) -> Bool {
  @placed.any(one => one.obstacle.trips(along, across))
}

// Whether a move across the trail would put a horse in the path of an obstacle that's close by,
// when it's in the path of none.
pub fn Ground.is_rash_move(self, along: Int, from: Int, to: Int) -> Bool {
  @is_threatened(along, to) and not @is_threatened(along, from)
}

fn Ground.is_threatened(self, along: Int, across: Int) -> Bool {
  @placed.any(one => {
    is_close = along - rear_sight <= one.obstacle.along <= along + turning_room
    is_close and one.obstacle.is_in_path(across)
  })
}

// The open line that best suits a horse that is at `along` and `across`, and would like to be at
// `wish`.
pub fn Ground.pick_line(self, along: Int, across: Across, wish: Int) -> Line {
  claim footing.is_open(self, along, across_of(result))

  visible = @visible_from(along)
  var best: Line = visible.first()?.way_past else 0
  for line in 0..line_count {
    if visible.any(one => one.obstacle.blocks(across_of(line))) { continue }
    if cost(visible, across, wish, line) < cost(visible, across, wish, best) { best = line }
  }

  best
}

// A horse cuts across in front of an obstacle only if it has to, and then by the shortest way.
fn cost(visible: [Placed], from: Across, wish: Int, line: Line) -> (Bool, Int) {
  to = across_of(line)
  cuts_across = visible.any(one => min(from, to) < one.obstacle.across < max(from, to))
  (cuts_across, if cuts_across { (to - from).abs() } else { (to - wish).abs() })
}
