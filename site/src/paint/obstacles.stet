// The things that stand on the trail.
import browser
import ../rules/ground { Obstacle }
import ./camera { Camera, meters }
import ./shapes { Pen, line, oval, polygon }

pub fn draw(pen: Pen, camera: Camera, obstacle: Obstacle) {
  (radius, across) = (meters(obstacle.kind.radius), meters(obstacle.across))
  camera.stand(pen, meters(obstacle.along), across, () => {
    // The bare earth shows how much of the trail's width the obstacle takes up.
    depth = radius * camera.depth_unit() / camera.scale(across)
    oval(pen, "rgb(80 55 25 / 0.38)", (0.0, 0.0), radius * 1.45, depth)
    pen.translate(0.0, -depth * 0.4)
    match obstacle.kind {
      :boulder => draw_boulder(pen)
      :thorn => draw_thorn(pen)
      :stump => draw_stump(pen)
    }
  })
}

fn draw_boulder(pen: Pen) {
  polygon(pen, "#6e6769", [(-0.9, 0.0), (-0.7, 0.6), (-0.2, 0.98), (0.45, 0.85), (0.1, -0.1)])
  polygon(pen, "#968c86", [(-0.05, -0.1), (-0.1, 0.55), (0.45, 0.85), (0.8, 0.4), (0.88, 0.0)])
  polygon(pen, "#c4b8a8", [(-0.55, 0.71), (-0.2, 0.98), (0.45, 0.85), (-0.1, 0.55)])
  polygon(pen, "#7d7573", [(0.55, -0.1), (0.7, 0.2), (0.95, 0.22), (1.08, -0.05)])
}

fn draw_thorn(pen: Pen) {
  for tip in [(-0.95, 0.75), (-0.5, 1.15), (0.1, 1.25), (0.6, 1.1), (0.98, 0.6)] {
    line(pen, "#3b2f20", 0.04, [(0.0, 0.0), tip])
  }

  oval(pen, "#2f4a2c", (-0.35, 0.35), 0.48, 0.4)
  oval(pen, "#3b5a32", (0.35, 0.34), 0.48, 0.38)
  oval(pen, "#4b6d39", (0.05, 0.66), 0.48, 0.36)
  for berry in [(-0.5, 0.4), (-0.1, 0.75), (0.25, 0.6), (0.5, 0.3), (-0.05, 0.25)] {
    oval(pen, "#e7a23c", berry, 0.04, 0.04)
  }
}

fn draw_stump(pen: Pen) {
  line(pen, "#4d3522", 0.1, [(0.0, 0.4), (-0.5, 0.75), (-0.56, 1.0)])
  polygon(pen, "#4d3522", [(-0.62, -0.04), (-0.3, 0.22), (-0.26, 0.9), (0.0, 0.72), (0.1, -0.1)])
  polygon(pen, "#7a5634", [(0.0, -0.1), (-0.04, 0.74), (0.2, 1.05), (0.3, 0.22), (0.62, -0.04)])
}
