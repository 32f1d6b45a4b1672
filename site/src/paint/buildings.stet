// What stands beside the trail: the stations, their grooms, and the town.
import browser
import ../rules/route { Route, Station, changing_ground, route_length }
import ./camera { Camera, meters, trail_meters }
import ./colors
import ./rider
import ./shapes { Pen, Point, box, limb, line, oval, polygon }

const dark_wood = "#553722"
const pale_wood = "#96693f"
const paper = "#f8efd8"

pub fn draw(pen: Pen, camera: Camera, route: Route) {
  for station in route.stations {
    along = meters(station.along)
    camera.stand(pen, along + 5.0, -1.6, () => draw_fence(pen))
    camera.stand(pen, along - 3.5, -1.4, () => draw_cabin(pen, station.name))
    camera.stand(pen, along + meters(changing_ground), -0.4, () => draw_flag(pen))
  }

  draw_town(pen, camera, route.town)
}

fn draw_cabin(pen: Pen, name: Str) {
  box(pen, "#8c8078", -2.0, 2.0, 0.55, 1.9)
  for puff in 1..5 {
    size = 0.13 * F64(puff)
    oval(pen, "rgb(255 250 235 / 0.4)", (-1.7 - size * size * 4.0, 3.8 + size * 2.6), size, size)
  }

  box(pen, pale_wood, -2.6, 0.0, 5.2, 2.3)
  for log in 0..7 { box(pen, "#7b5231", -2.72, 0.33 * F64(log), 5.44, 0.07) }
  polygon(pen, dark_wood, [(-3.0, 2.2), (-2.4, 3.3), (2.4, 3.3), (3.0, 2.2)])
  box(pen, "#33200f", 0.7, 0.0, 0.95, 1.85)
  draw_window(pen, -1.6, 0.9)
  draw_sign(pen, name, (0.0, 2.75), 3.8)
}

fn draw_window(pen: Pen, x: F64, y: F64) {
  box(pen, "#ffd98a", x, y, 0.9, 0.8)
  box(pen, dark_wood, x + 0.42, y, 0.06, 0.8)
  box(pen, dark_wood, x, y + 0.37, 0.9, 0.06)
}

fn draw_sign(pen: Pen, words: Str, center: Point, width: F64) {
  box(pen, paper, center.0 - width / 2.0, center.1 - 0.32, width, 0.64)
  pen.save()
  pen.translate(center.0, center.1)
  pen.scale(0.01, -0.01)
  pen.font = "bold 42px Georgia, serif"
  pen.text_align = :center
  pen.fill_style = dark_wood
  pen.fill_text(words.upper_ascii(), 0, 15, (width - 0.3) * 100.0)
  pen.restore()
}

fn draw_fence(pen: Pen) {
  for post in -3..=3 { box(pen, dark_wood, 1.8 * F64(post), 0.0, 0.13, 1.2) }
  for rail in [0.45, 0.9] { box(pen, pale_wood, -6.0, rail, 11.7, 0.1) }
}

// This marks where the fresh horse turns for home.
fn draw_flag(pen: Pen) {
  polygon(pen, colors.fresh, [(0.0, 3.2), (-1.5, 2.8), (0.0, 2.3)])
  line(pen, dark_wood, 0.08, [(0.0, 0.0), (0.0, 3.25)])
}

// A groom holds the horse's rope, and then waves it off.
pub fn draw_groom(pen: Pen, camera: Camera, station: Station, is_holding: Bool) {
  camera.stand(pen, meters(station.along) + 2.4, -0.3, () => {
    hand = if is_holding { (-0.55, 1.1) } else { (-0.35 + 0.2 * camera.along.sin(), 1.95) }
    if is_holding { line(pen, paper, 0.025, [hand, (-0.8, 0.85), (-1.0, 0.95)]) }
    line(pen, "#4a3a2c", 0.16, [(-0.18, 0.05), (0.0, 0.9), (0.18, 0.05)])
    limb(pen, colors.fresh, (0.0, 0.98), 0.16, (0.0, 1.32), 0.18)
    line(pen, colors.fresh, 0.1, [hand, (-0.1, 1.38), (0.12, 1.38), (0.34, 1.14), (0.16, 0.98)])
    oval(pen, "#b97f55", (0.0, 1.62), 0.11, 0.12)
    pen.translate(0.0, 1.62)
    rider.draw_hat(pen, "#ead9a4")
  })
}

fn draw_town(pen: Pen, camera: Camera, name: Str) {
  end = meters(route_length)
  camera.stand(pen, end - 10.5, -1.4, () => draw_storefront(pen, "Livery", "#9c6b45", 3.4))
  camera.stand(pen, end - 5.2, -1.4, () => draw_storefront(pen, "Dry Goods", "#6f8577", 3.8))
  camera.stand(pen, end, -1.4, () => draw_storefront(pen, "Post Office", "#b04a35", 4.6))
  camera.stand(pen, end + 5.2, -1.4, () => draw_storefront(pen, name, "#c39a55", 4.1))
  camera.stand(pen, end + 10.5, -1.4, () => draw_storefront(pen, "Saloon", "#5f7090", 3.6))
  camera.stand(pen, end + 18.5, -1.6, () => draw_fence(pen))
  line(pen, paper, 6.0, [camera.point(end, -0.4), camera.point(end, trail_meters + 1.0)])
}

fn draw_storefront(pen: Pen, name: Str, color: Str, height: F64) {
  box(pen, color, -2.3, 0.0, 4.6, height)
  box(pen, color, -1.3, height - 0.1, 2.6, 0.5)
  box(pen, dark_wood, -1.45, height + 0.35, 2.9, 0.12)
  box(pen, "#33200f", -0.45, 0.0, 0.9, 1.85)
  for x in [-1.8, 0.9] { draw_window(pen, x, 0.85) }
  polygon(pen, dark_wood, [(-2.55, 2.05), (-2.3, 2.4), (2.3, 2.4), (2.55, 2.05)])
  for x in [-2.4, 2.3] { box(pen, dark_wood, x, 0.0, 0.1, 2.1) }
  draw_sign(pen, name, (0.0, (height + 2.4) / 2.0), 3.8)
}
