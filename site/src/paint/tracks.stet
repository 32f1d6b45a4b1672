// What a horse leaves behind it: hoofprints, and a puff of dust from each.
import browser
import ../rules/horse { Horse }
import ./camera { Camera, meters }
import ./shapes { Pen, oval, scatter }

// Dust settles by the time that the horse is this many meters on.
const dust_length = 8.0

pub fn draw(pen: Pen, camera: Camera, runner: Horse) {
  for print in runner.prints {
    (x, y) = camera.point(meters(print.along), meters(print.across))
    scale = camera.scale(meters(print.across))
    oval(pen, "rgb(70 48 20 / 0.5)", (x, y), 0.1 * scale, 0.04 * scale)

    age = meters(runner.along - print.along) / dust_length
    if not (0.0 < age < 1.0) { continue }
    size = scale * (0.1 + age * (0.45 + 0.4 * scatter(print.along, 0)))
    dust = "rgb(250 236 200 / {0.5 * (1.0 - age)})"
    oval(pen, dust, (x + size * 2.0, y - size * 0.7), size * 1.4, size * 0.8)
    oval(pen, dust, (x + size * 0.8, y - size * 0.35), size, size * 0.5)
  }
}
