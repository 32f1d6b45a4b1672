// Lays out the hoofprints that led up to a change, as seen from above.
import ./rules/horse { Horse, Print }
import ./rules/ride { Crossing }

pub const width = 360.0
pub const height = 110.0

// The change is at this x, and a millimeter along the trail is this many units.
const change_x = 310.0
const scale = 0.02

// A bar that shows the scale, in a strip of its own below the prints.
pub const bar_meters = 5
pub const bar_length = F64(bar_meters * 1_000) * scale
pub const bar_strip = 20.0

pub data Spot { x: F64, y: F64 }
pub data Track { prints: List<Spot>, horse: Spot }
pub data Diagram { from: Track, to: Track }

pub fn Diagram.new(crossing: Crossing) -> Diagram {
  (from, to) = (crossing.from, crossing.to)
  middle = Print { along: (from.along + to.along) / 2, across: (from.across + to.across) / 2 }
  shown = (from.prints + to.prints).filter(print => is_shown(print, middle))

  // A wide approach is squeezed sideways, so that none of its prints are cut off.
  widest = shown.map(print => (print.across - middle.across).abs()).max() else 0
  side_scale = min(1.5 * scale, (height / 2.0 - 8.0) / F64(max(widest, 1)))
  Diagram { from: track_of(from, middle, side_scale), to: track_of(to, middle, side_scale) }
}

fn is_shown(print: Print, middle: Print) -> Bool { middle.along - print.along <= 15_000 }

fn track_of(runner: Horse, middle: Print, side_scale: F64) -> Track {
  shown = runner.prints.filter(print => is_shown(print, middle))
  Track {
    prints: shown.map(print => spot_of(print, middle, side_scale)),
    horse: spot_of(Print { along: runner.along, across: runner.across }, middle, side_scale),
  }
}

fn spot_of(print: Print, middle: Print, side_scale: F64) -> Spot {
  Spot {
    x: change_x + F64(print.along - middle.along) * scale,
    y: height / 2.0 + F64(print.across - middle.across) * side_scale,
  }
}
