// The few shapes that every picture is made of.
import browser
import math { tau }

pub type Pen = CanvasRenderingContext2D
pub type Point = (F64, F64)

pub fn mix(from: F64, to: F64, amount: F64) -> F64 { from + (to - from) * amount }

// A number from 0 to 1 that looks random, but is always the same for the same arguments.
pub fn scatter(index: Int, salt: Int) -> F64 {
  ((F64(index) * 12.9898 + F64(salt) * 7.233).sin() * 43_758.5453).floor_mod(1.0)
}

pub fn box(pen: Pen, color: Str, x: F64, y: F64, width: F64, height: F64) {
  pen.fill_style = color
  pen.fill_rect(x, y, width, height)
}

pub fn oval(pen: Pen, color: Str, center: Point, radius_x: F64, radius_y: F64) {
  pen.fill_style = color
  pen.begin_path()
  pen.ellipse(center.0, center.1, radius_x, radius_y, 0, 0, tau)
  pen.fill()
}

pub fn polygon(pen: Pen, color: Str, points: [Point]) {
  pen.fill_style = color
  pen.begin_path()
  for point in points { pen.line_to(point.0, point.1) }
  pen.fill()
}

// A polygon with its corners rounded right off. A point that's given twice stays sharp.
pub fn blob(pen: Pen, color: Str, points: [Point]) {
  pen.fill_style = color
  pen.begin_path()
  (first, last) = (points[0], points[points.size - 1])
  pen.move_to(mix(last.0, first.0, 0.5), mix(last.1, first.1, 0.5))
  for index, point in points {
    next = points[(index + 1) % points.size]
    pen.quadratic_curve_to(point.0, point.1, mix(point.0, next.0, 0.5), mix(point.1, next.1, 0.5))
  }

  pen.fill()
}

pub fn line(pen: Pen, color: Str, width: F64, points: [Point]) {
  pen.stroke_style = color
  pen.line_width = width
  pen.begin_path()
  for point in points { pen.line_to(point.0, point.1) }
  pen.stroke()
}

// A stroke with round ends that tapers from one radius to another.
pub fn limb(pen: Pen, color: Str, from: Point, from_radius: F64, to: Point, to_radius: F64) {
  heading = (to.1 - from.1).atan2(to.0 - from.0)
  pen.fill_style = color
  pen.begin_path()
  pen.arc(from.0, from.1, from_radius, heading + tau / 4.0, heading - tau / 4.0)
  pen.arc(to.0, to.1, to_radius, heading - tau / 4.0, heading + tau / 4.0)
  pen.fill()
}

// Runs `draw` with the origin moved to `pivot`, and turned by `angle`.
pub fn hinged(pen: Pen, pivot: Point, angle: F64, draw: fn()) {
  pen.save()
  pen.translate(pivot.0, pivot.1)
  pen.rotate(angle)
  draw()
  pen.restore()
}
