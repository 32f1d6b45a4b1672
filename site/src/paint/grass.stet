// The grassland. Nearer rows go by faster, which gives the picture its depth and its speed.
import browser
import ./camera { Camera, trail_meters }
import ./light { Light }
import ./shapes { Pen, box, mix, oval, scatter }

pub fn draw(pen: Pen, camera: Camera, light: Light, seed: Int) {
  horizon = camera.horizon()
  turf = pen.create_linear_gradient(0, horizon, 0, camera.height)
  turf.add_color_stop(0, light.color(:far_grass))
  turf.add_color_stop(1, light.color(:near_grass))
  pen.fill_style = turf
  pen.fill_rect(0, horizon, camera.width, camera.height - horizon)

  // Longer grass marks the trail's far edge.
  box(
    pen,
    light.color(:blades, opacity: 0.35),
    0.0,
    horizon,
    camera.width,
    camera.y(-0.5) - horizon,
  )
  draw_tufts(pen, camera, light.color(:blades, opacity: 0.35), -1.8, 0.25, 0.9, seed)
  draw_tufts(pen, camera, light.color(:blades, opacity: 0.7), -0.5, 0.4, 0.5, seed + 1)
  for row in 0..10 {
    across = F64(row) + 0.7
    draw_patches(pen, camera, light, across, seed + row)
    draw_tufts(pen, camera, light.color(:blades, opacity: 0.6), across, 0.2, 2.6, seed + row + 2)
  }
}

// The tall grass along the near edge, which is drawn in front of the horses.
pub fn draw_verge(pen: Pen, camera: Camera, light: Light, seed: Int) {
  edge = camera.y(trail_meters + 0.9)
  box(pen, light.color(:blades), 0.0, edge, camera.width, camera.height - edge)
  draw_tufts(pen, camera, light.color(:blades), trail_meters + 1.1, 0.45, 0.35, seed)
  draw_tufts(pen, camera, light.color(:verge), trail_meters + 2.0, 0.65, 0.4, seed + 1)
}

// Streaks of lighter and darker grass, with a few flowers.
fn draw_patches(pen: Pen, camera: Camera, light: Light, across: F64, salt: Int) {
  (first, last) = camera.cells(across, 11.0)
  scale = camera.scale(across)
  for cell in first..=last {
    luck = scatter(cell, salt + 40)
    (x, y) = camera.point((F64(cell) + scatter(cell, salt)) * 11.0, across)
    color = light.color(if luck < 0.5 { :blades } else { :low_sky }, opacity: 0.15)
    oval(pen, color, (x, y), scale * mix(2.0, 4.5, luck), camera.depth_unit() * 0.3)
    if luck > 0.3 { continue }
    for flower in 0..4 {
      spot = (x + scatter(flower, cell) * scale * 1.6, y - scatter(cell, flower) * scale * 0.25)
      oval(pen, if luck < 0.15 { "#fff6dc" } else { "#a86fb0" }, spot, scale * 0.045, scale * 0.04)
    }
  }
}

fn draw_tufts(
  pen: Pen,
  camera: Camera,
  color: Str,
  across: F64,
  height: F64,
  spacing: F64,
  salt: Int,
) {
  (first, last) = camera.cells(across, spacing)
  pen.fill_style = color
  pen.begin_path()
  for cell in first..=last {
    luck = scatter(cell, salt + 20)
    (x, y) = camera.point((F64(cell) + scatter(cell, salt)) * spacing, across + 0.3 * (luck - 0.5))
    size = camera.scale(across) * height * mix(0.6, 1.3, luck)
    pen.move_to(x - size * 0.3, y)
    pen.line_to(x - size * 0.7, y - size * 0.7)
    pen.line_to(x - size * 0.1, y - size * 0.2)
    pen.line_to(x - size * 0.2, y - size * 1.1)
    pen.line_to(x + size * 0.12, y - size * 0.2)
    pen.line_to(x + size * 0.4, y - size * 0.75)
    pen.line_to(x + size * 0.3, y)
  }

  pen.fill()
}
