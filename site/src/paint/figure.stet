// A horse, seen from its right side. The origin is on the ground under the saddle.
import browser
import ../rules/horse { Coat, Hoof }
import ./pose { Pose }
import ./shapes { Pen, Point, blob, hinged, limb, line, mix, oval, polygon }

// `shade` is for the legs on the far side, and `points` for the lower legs.
data Hide { body: Text, shade: Text, points: Text, mane: Text }

table hide_of(coat: Coat) -> Hide {
  :bay      => Hide { body: "#7d4425", shade: "#5c3019", points: "#2b1c16", mane: "#221612" }
  :chestnut => Hide { body: "#ab5526", shade: "#833d1a", points: "#f2e6d0", mane: "#6b2b12" }
  :black    => Hide { body: "#38323a", shade: "#221e25", points: "#2c272e", mane: "#151217" }
  :gray     => Hide { body: "#e3e1dc", shade: "#b0aeb0", points: "#77757c", mane: "#696770" }
  :roan     => Hide { body: "#737a8c", shade: "#515667", points: "#2c2e3a", mane: "#22232d" }
  :pinto    => Hide { body: "#5f3520", shade: "#432415", points: "#f7efe0", mane: "#2a1911" }
}

const leather = "#43291a"
const white_hair = "#f7efe0"

pub fn draw_shadow(pen: Pen, pose: Pose) {
  oval(pen, "rgb(50 45 20 / 0.25)", (-0.1, -0.02), 1.35 - 0.6 * pose.rise(), 0.14)
}

// Runs `draw` so that what it draws rises, falls and pitches with the horse's back.
pub fn on_back(pen: Pen, pose: Pose, draw: fn()) {
  hinged(pen, (0.0, 1.2 + pose.rise()), pose.pitch(), () => {
    pen.translate(0.0, -1.2)
    draw()
  })
}

pub fn draw(pen: Pen, pose: Pose, blanket: Str) {
  hide = hide_of(pose.coat)
  on_back(pen, pose, () => {
    draw_leg(pen, pose, hide, :far_hind)
    draw_leg(pen, pose, hide, :far_fore)
    draw_tail(pen, pose, hide)
    blob(pen, hide.body, barrel)
    blob(pen, hide.shade, [(-0.5, 1.02), (0.0, 0.86), (0.6, 0.87), (0.4, 1.02), (-0.1, 1.0)])
    hinged(pen, (0.55, 1.3), pose.neck(), () => draw_head(pen, pose, hide))
    draw_leg(pen, pose, hide, :near_hind)
    draw_leg(pen, pose, hide, :near_fore)
    draw_markings(pen, pose.coat)
    draw_saddle(pen, blanket)
  })
}

const barrel: List<Point> = [
  (-0.92, 1.44), (-0.58, 1.62), (-0.05, 1.44), (0.42, 1.6), (0.84, 1.36), (0.86, 1.02), (0.5, 0.86),
  (0.0, 0.86), (-0.45, 1.04), (-0.88, 1.06),
]

const neck_and_head: List<Point> = [
  (-0.32, 0.16), (0.05, 0.42), (0.42, 0.7), (0.76, 0.76), (0.96, 0.6), (1.26, 0.32), (1.2, 0.18),
  (1.06, 0.2), (0.9, 0.32), (0.72, 0.3), (0.64, 0.42), (0.46, 0.16), (0.26, -0.22), (-0.1, -0.2),
]

fn draw_head(pen: Pen, pose: Pose, hide: Hide) {
  polygon(pen, hide.shade, [(0.72, 0.7), (0.75, 0.9), (0.83, 0.66)])
  blob(pen, hide.body, neck_and_head)
  draw_mane(pen, pose, hide)
  polygon(pen, hide.body, [(0.64, 0.68), (0.63, 0.91), (0.77, 0.7)])
  if pose.coat is :chestnut | :pinto | :black {
    limb(pen, white_hair, (0.93, 0.6), 0.028, (1.17, 0.38), 0.018)
  }

  oval(pen, "#16100c", (0.88, 0.55), 0.028, 0.024)
  oval(pen, hide.shade, (1.17, 0.29), 0.026, 0.02)
  line(pen, leather, 0.022, [(0.72, 0.7), (0.82, 0.45), (1.03, 0.26), (1.11, 0.44)])
}

fn draw_mane(pen: Pen, pose: Pose, hide: Hide) {
  for lock in 0..9 {
    part = F64(lock) / 8.0
    (x, y) = (mix(-0.06, 0.68, part), mix(0.32, 0.73, part) + 0.3 * part * (1.0 - part))
    flutter = 0.045 * pose.wave(0.6 - part)
    tip = (x - mix(0.06, 0.27, pose.vigor), y + mix(-0.14, 0.02, pose.vigor) + flutter)
    limb(pen, hide.mane, (x, y), 0.055, tip, 0.012)
  }
}

fn draw_tail(pen: Pen, pose: Pose, hide: Hide) {
  widths = [0.04, 0.075, 0.1, 0.095, 0.06, 0.01]
  var from = (-0.82, 1.45)
  for index in 0..5 {
    hanging = -0.9 + 0.24 * F64(index)
    streaming = -1.75 + 0.1 * F64(index) + 0.3 * pose.wave(0.6 + 0.14 * F64(index))
    to = reach(from, mix(hanging, streaming, pose.vigor), 0.19)
    limb(pen, hide.mane, from, widths[index], to, widths[index + 1])
    from = to
  }
}

// Each bone's length, and its radius at the top and at the bottom.
const fore_bones = [
  (0.28, 0.2, 0.12), (0.45, 0.105, 0.054), (0.33, 0.046, 0.04), (0.12, 0.047, 0.04),
]

const hind_bones = [
  (0.38, 0.27, 0.16), (0.44, 0.14, 0.056), (0.38, 0.05, 0.04), (0.12, 0.047, 0.04),
]

fn draw_leg(pen: Pen, pose: Pose, hide: Hide, hoof: Hoof) {
  bones = if hoof.is_fore { fore_bones } else { hind_bones }
  var joint = if hoof.is_fore { (0.63, 1.2) } else { (-0.61, 1.27) }
  for bone, (length, top, bottom) in bones {
    color = if not hoof.is_near { hide.shade } else if bone < 2 { hide.body } else { hide.points }
    next = reach(joint, pose.bone_angle(hoof, bone), length)
    limb(pen, color, joint, top, next, bottom)
    joint = next
  }

  hinged(pen, joint, pose.bone_angle(hoof, 3) - 0.4, () => {
    polygon(pen, "#241a15", [(-0.05, 0.02), (0.05, 0.02), (0.09, -0.07), (-0.055, -0.07)])
  })
}

fn reach(from: Point, angle: F64, length: F64) -> Point {
  (from.0 + angle.sin() * length, from.1 - angle.cos() * length)
}

fn draw_markings(pen: Pen, coat: Coat) {
  blob(pen, "rgb(255 240 200 / 0.16)", [(-0.86, 1.38), (-0.6, 1.58), (-0.28, 1.46), (-0.6, 1.42)])
  if coat == :pinto {
    blob(pen, white_hair, [(-0.8, 1.5), (-0.4, 1.58), (-0.25, 1.1), (-0.52, 1.28), (-0.72, 1.1)])
    blob(pen, white_hair, [(0.35, 1.52), (0.72, 1.48), (0.6, 1.25), (0.66, 1.0), (0.3, 1.05)])
  }
}

fn draw_saddle(pen: Pen, blanket: Str) {
  line(pen, leather, 0.06, [(0.18, 1.3), (0.22, 0.9)])
  polygon(pen, blanket, [(-0.32, 1.54), (0.36, 1.56), (0.36, 1.16), (-0.34, 1.16)])
  line(pen, white_hair, 0.025, [(-0.32, 1.22), (0.34, 1.22)])
  blob(pen, leather, [(-0.32, 1.7), (0.02, 1.52), (0.34, 1.74), (0.28, 1.3), (-0.18, 1.32)])
}
