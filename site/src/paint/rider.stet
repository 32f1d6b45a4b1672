// The rider and the mailbag. They're one drawing, so they can't be shown on different horses.
import browser
import ./pose { Pose }
import ./shapes { Pen, Point, blob, hinged, limb, line, mix, oval, polygon }

const skin = "#dba277"
const shirt = "#f6ecd4"
const trousers = "#34486b"
const boots = "#2b1c14"
const mail_red = "#c62f22"

// `stretch` goes from 0 in a racing crouch to 1 at the top of a step across.
pub fn draw(pen: Pen, pose: Pose, stretch: F64) {
  // The rider's knees soak up some of the horse's rise and fall.
  hip = (-0.1 + 0.04 * pose.wave(0.25), 1.76 - 0.04 * pose.wave(0.0) + 0.2 * stretch)
  lean = mix(0.85, 0.35, stretch)
  shoulder = (hip.0 + 0.5 * lean.sin(), hip.1 + 0.5 * lean.cos())
  if stretch > 0.0 {
    draw_leg(pen, hip, (mix(0.2, -0.3, stretch), 1.58), (-0.65 * stretch, 1.4))
  }

  limb(pen, shirt, hip, 0.13, shoulder, 0.145)
  draw_leg(pen, hip, (0.25, 1.5 + 0.25 * stretch), (0.08 + 0.3 * stretch, 1.12 + 0.22 * stretch))
  draw_mailbag(pen, pose, hip, shoulder)
  draw_head(pen, pose, (shoulder.0 + 0.13, shoulder.1 + 0.21))
  draw_arm(pen, pose, shoulder, stretch)
}

fn draw_leg(pen: Pen, hip: Point, knee: Point, heel: Point) {
  limb(pen, boots, knee, 0.07, heel, 0.05)
  limb(pen, boots, heel, 0.05, (heel.0 + 0.16, heel.1), 0.03)
  limb(pen, trousers, hip, 0.125, knee, 0.078)
}

fn draw_arm(pen: Pen, pose: Pose, shoulder: Point, stretch: F64) {
  elbow = (shoulder.0 + mix(0.08, 0.28, stretch), shoulder.1 - mix(0.26, 0.1, stretch))
  hand = (elbow.0 + 0.28 - 0.03 * pose.wave(0.1), elbow.1 - 0.04)
  if stretch == 0.0 {
    bit = (0.55 + 1.06 * (pose.neck() + 0.25).cos(), 1.3 + 1.06 * (pose.neck() + 0.25).sin())
    line(pen, boots, 0.018, [hand, bit])
  }

  line(pen, "#dccdaa", 0.11, [shoulder, elbow, hand])
  oval(pen, skin, (hand.0 + 0.04, hand.1), 0.055, 0.05)
}

fn draw_head(pen: Pen, pose: Pose, center: Point) {
  hinged(pen, center, -0.2, () => {
    flutter = 0.06 * pose.wave(0.3)
    polygon(pen, mail_red, [(0.1, -0.1), (-0.05, -0.2), (-0.46, flutter - 0.12), (-0.1, -0.07)])
    oval(pen, skin, (0.0, 0.0), 0.11, 0.12)
    draw_hat(pen, "#5a3b22")
  })
}

// The origin is the middle of the wearer's head.
pub fn draw_hat(pen: Pen, color: Str) {
  blob(pen, color, [(-0.14, 0.02), (-0.13, 0.24), (0.13, 0.24), (0.14, 0.02)])
  line(pen, color, 0.04, [(-0.24, 0.08), (0.0, 0.05), (0.18, 0.06), (0.26, 0.11)])
}

fn draw_mailbag(pen: Pen, pose: Pose, hip: Point, shoulder: Point) {
  buckle = (hip.0 - 0.16, hip.1 + 0.2)
  line(pen, boots, 0.04, [(shoulder.0, shoulder.1 + 0.12), buckle])
  hinged(pen, buckle, -0.35 - 0.2 * pose.wave(0.15), () => {
    polygon(pen, mail_red, [(-0.2, 0.02), (0.2, 0.02), (0.23, -0.33), (-0.23, -0.33)])
    polygon(pen, shirt, [(-0.11, -0.08), (0.11, -0.08), (0.11, -0.23), (-0.11, -0.23)])
    line(pen, mail_red, 0.018, [(-0.11, -0.08), (0.0, -0.17), (0.11, -0.08)])
  })
}
