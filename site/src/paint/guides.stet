// Marks that let the rider judge a change without looking away from the trail.
import browser
import math { tau }
import ../rules/change { Measure }
import ../rules/ground { Obstacle }
import ../rules/horse { Horse }
import ../rules/ride { Reading }
import ./camera { Camera, meters }
import ./colors
import ./pose { Pose }
import ./shapes { Pen, line, oval, polygon }

// The distance is within its limit when the dot under the mount is inside the fresh horse's ring.
pub fn draw_reach(pen: Pen, camera: Camera, mount: Pose, fresh: Pose, reading: Reading) {
  radius = F64(reading.limits.distance) / 10.0
  ring = List.filled_by(41, step => {
    angle = F64(step) / 40.0 * tau
    camera.point(fresh.along + radius * angle.cos(), fresh.across + radius * angle.sin())
  })

  is_met = reading.gap.meets(reading.limits, :distance)
  polygon(pen, if is_met { "rgb(40 170 70 / 0.35)" } else { "rgb(255 255 255 / 0.18)" }, ring)
  line(pen, "rgb(255 255 255 / 0.8)", 2.0, ring)
  oval(pen, colors.mount, camera.point(mount.along, mount.across), 6.0, 3.5)
}

// A ribbon that traces the rise and fall of a horse's back. Level and in step, two run parallel.
pub fn draw_ribbon(pen: Pen, camera: Camera, runner: Horse, pose: Pose, color: Str) {
  camera.stand(pen, pose.along, pose.across, () => {
    points = List.filled_by(30, step => {
      behind = F64(step) * 0.3
      (-behind, 1.6 + 0.25 * pose.wave(behind / meters(runner.nature.stride)))
    })

    // The lower edge closes on the upper one, so that the ribbon tapers to a point.
    var outline = copy points
    for step, (x, y) in reverse points { outline.push((x, y - 0.004 * F64(29 - step))) }
    pen.global_alpha = 0.8
    polygon(pen, color, outline)
  })
}

// A lamp for each gauge. They stay at the canvas's edge while the fresh horse is out of sight, and
// below the map and the hint.
pub fn draw_lamps(pen: Pen, camera: Camera, mount: Pose, fresh: Pose, reading: Reading) {
  x = camera.point(fresh.along, fresh.across).0.clamp(40.0, max(camera.width - 40.0, 40.0))
  furthest = min(mount.across, fresh.across)
  y = max(camera.y(furthest) - 2.7 * camera.scale(furthest) - 14.0, camera.headroom + 12.0)
  line(pen, colors.fresh, 24.0, [(x - 20.0, y), (x + 20.0, y)])
  polygon(pen, colors.fresh, [(x - 7.0, y + 11.0), (x, y + 19.0), (x + 7.0, y + 11.0)])
  for index, measure in Measure.all {
    color = if reading.gap.meets(reading.limits, measure) { "#9dff8f" } else { "#10344d" }
    oval(pen, color, (x + 20.0 * F64(index - 1), y), 7.5, 7.5)
  }
}

// Marks the line of an obstacle that's about to come into view, in red if it's in the mount's way.
pub fn draw_warning(pen: Pen, camera: Camera, mount: Horse, obstacle: Obstacle) {
  (x, y) = camera.point(meters(obstacle.along), meters(obstacle.across))
  if x < camera.width { return }
  color = if obstacle.is_in_path(mount.across) { colors.mount } else { "#6b5a3a" }
  middle = camera.width - 20.0
  polygon(pen, color, [(middle - 13.0, y + 9.0), (middle, y - 14.0), (middle + 13.0, y + 9.0)])
  line(pen, "white", 2.5, [(middle, y - 6.0), (middle, y + 0.5)])
  oval(pen, "white", (middle, y + 5.0), 1.5, 1.5)
}
