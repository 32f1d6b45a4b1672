// Everything beyond the trail: the sky, the sun, the clouds and three ranges of hills.
import browser
import ./camera { Camera }
import ./light { Light, Tint }
import ./shapes { Pen, Point, blob, box, mix, oval, polygon, scatter }

pub fn draw(pen: Pen, camera: Camera, light: Light, seed: Int) {
  horizon = camera.horizon()
  air = pen.create_linear_gradient(0, 0, 0, horizon)
  air.add_color_stop(0, light.color(:high_sky))
  air.add_color_stop(0.55, light.color(:middle_sky))
  air.add_color_stop(0.9, light.color(:low_sky))
  pen.fill_style = air
  pen.fill_rect(0, 0, camera.width, horizon + 1.0)
  draw_sun(pen, camera, light)
  for index in 0..7 { draw_cloud(pen, camera, light, index, seed) }
  for range in Range.all { draw_range(pen, camera, light, range, seed) }
  draw_trees(pen, camera, light, seed)
}

fn draw_sun(pen: Pen, camera: Camera, light: Light) {
  unit = camera.unit()
  y = mix(camera.horizon() * 0.4, camera.horizon() - 1.7 * unit, light.lateness)
  center = (camera.width * 0.76, y)
  for radius in [3.4, 2.3, 1.5] {
    oval(pen, light.color(:sun, opacity: 0.13), center, radius * unit, radius * unit)
  }

  oval(pen, light.color(:sun), center, 0.9 * unit, 0.9 * unit)
}

fn draw_cloud(pen: Pen, camera: Camera, light: Light, index: Int, seed: Int) {
  size = camera.unit() * mix(0.4, 1.0, scatter(index, seed))
  lap = camera.width + 8.0 * size
  x = (F64(index) / 7.0 * lap - camera.along * size * 0.012).floor_mod(lap) - 4.0 * size
  pen.save()
  pen.translate(x, camera.horizon() * mix(0.25, 0.62, scatter(index, seed + 1)))
  pen.scale(if index % 2 == 0 { size } else { -size }, -size)
  blob(pen, light.color(:cloud, opacity: 0.75), cloud)
  pen.restore()
}

const cloud: List<Point> = [
  (-3.6, 0.0), (-2.6, 0.5), (-1.7, 0.4), (-1.4, 1.2), (-0.1, 1.3), (0.3, 0.6), (1.3, 0.9),
  (1.9, 0.3), (3.0, 0.3), (3.8, 0.0),
]

// `slide` is how fast a range goes by, compared with the trail.
table Range | tint: Tint | slide: F64 {
  mountains | :mountains | 0.01
  buttes    | :buttes    | 0.035
  hills     | :hills     | 0.1
}

fn draw_range(pen: Pen, camera: Camera, light: Light, range: Range, seed: Int) {
  (unit, base) = (camera.unit(), camera.horizon() + 1.0)
  offset = camera.along * range.slide

  // The corners are fixed to the land and not to the screen, or the skyline would shimmer.
  var outline: List<Point> = [(camera.width, base), (0.0, base)], at = offset.floor()
  while (at - offset - 0.25) * unit < camera.width {
    outline.push(((at - offset) * unit, base - range.height(at, seed) * unit))
    at += 0.25
  }

  polygon(pen, light.color(range.tint), outline)
}

fn Range.height(self, at: F64, seed: Int) -> F64 {
  match self {
    :mountains => 0.6 + 1.7 * swell(at / 3.5, seed) + 0.5 * swell(at * 1.1, seed + 1)
    :buttes => {
      rise = swell(at / 3.0, seed + 2)
      0.9 * min(rise, 0.7) + ((rise - 0.62) * 12.0).clamp(0.0, 0.9) + 0.08 * swell(at * 2.0, seed)
    }
    :hills => 0.15 + 0.7 * swell(at / 5.0, seed + 3)
  }
}

// A smooth, wandering height from 0 to 1.
fn swell(at: F64, seed: Int) -> F64 {
  (cell, part) = (at.floor().to_int_clamped(), at - at.floor())
  mix(scatter(cell, seed), scatter(cell + 1, seed), part * part * (3.0 - 2.0 * part))
}

fn draw_trees(pen: Pen, camera: Camera, light: Light, seed: Int) {
  (unit, base, color) = (camera.unit(), camera.horizon(), light.color(:trees))
  offset = camera.along * 0.2
  for cell in (offset - 2.0).to_int_clamped()..(offset
      + camera.width / unit
      + 2.0).to_int_clamped() {
    if swell(F64(cell) / 3.0, seed + 4) < 0.68 { continue }
    x = (F64(cell) + scatter(cell, seed) - offset) * unit
    size = unit * mix(0.14, 0.3, scatter(cell, seed + 5))
    box(pen, color, x - size * 0.12, base - size, size * 0.24, size + 1.0)
    oval(pen, color, (x, base - size * 1.1), size * 1.2, size * 0.6)
    oval(pen, color, (x - size * 0.2, base - size * 1.6), size * 0.7, size * 0.6)
  }
}
