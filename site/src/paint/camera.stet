// Where things on the trail fall on the canvas. Pictures measure in meters, and the canvas in
// CSS pixels.
import browser
import ../rules/ground
import ./shapes { Pen, Point, mix }

pub fn meters(millimeters: Int) -> F64 { F64(millimeters) / 1000.0 }

pub const trail_meters = meters(ground.trail_width)

pub data Camera {
  width: F64,
  height: F64,
  // The point along the trail that it follows.
  along: F64 = 0.0,
  // From 0 in open riding to 1 when it has closed in on a change.
  closeness: F64 = 0.0,
  // How much of the canvas's top the page has put things over.
  headroom: F64 = 0.0,
}

// Pixels to a meter, before any closing in. A narrow screen shows less of the trail.
pub fn Camera.unit(self) -> F64 {
  min(@width / (@width / 40.0).clamp(15.0, 28.0), @height / 11.0)
}

// Pixels to a meter across the trail, which is foreshortened.
pub fn Camera.depth_unit(self) -> F64 { min(@height * 0.04, @unit() * 0.75) }

pub fn Camera.y(self, across: F64) -> F64 {
  @height * 0.93 - (trail_meters - across) * @depth_unit()
}

pub fn Camera.horizon(self) -> F64 { @y(-3.0) }

// Pixels to a meter, for something that stands this far across the trail.
pub fn Camera.scale(self, across: F64) -> F64 {
  @unit() * mix(1.0, 1.45, @closeness) * (0.84 + 0.032 * across)
}

fn Camera.anchor(self) -> F64 { @width * mix(0.24, 0.38, @closeness) }

pub fn Camera.point(self, along: F64, across: F64) -> Point {
  (@anchor() + (along - @along) * @scale(across), @y(across))
}

// The first and last of the cells, each `size` long, that may show at this depth.
pub fn Camera.cells(self, across: F64, size: F64) -> (Int, Int) {
  left = @along - @anchor() / @scale(across)
  right = left + @width / @scale(across)
  ((left / size - 2.0).to_int_clamped(), (right / size + 1.0).to_int_clamped())
}

// Whether something that reaches this many meters each way from `along` may show.
fn Camera.sees(self, along: F64, reach: F64) -> Bool {
  (x, margin) = (@point(along, 0.0).0, reach * @scale(0.0))
  -margin < x < @width + margin
}

// Runs `draw` with the origin on the ground at this place, in meters, and with y pointing up.
pub fn Camera.stand(self, pen: Pen, along: F64, across: F64, draw: fn()) {
  if not @sees(along, 8.0) { return }
  (x, y) = @point(along, across)
  pen.save()
  pen.translate(x, y)
  pen.scale(@scale(across), -@scale(across))
  draw()
  pen.restore()
}
