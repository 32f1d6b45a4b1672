// Reads one frame of a ride from the canvas, by places on the trail.
import test_tabs { BrowserTab, TestColor, css, wait }
import ./paint/camera { Camera, meters }
import ./paint/shapes { Point }
import ./rules/horse { Horse }
import ./rules/ride { Ride }
import ./shadow { Shadowed }

pub data Still { tab: BrowserTab, camera: Camera }

// Where the camera should come to rest. Its figures are written out here, to check stage.stet's.
pub fn resting_camera(tab: BrowserTab, ride: Ride) -> Camera {
  box = tab.bounding_box(css("canvas"))
  apart = ride.fresh.map(fresh => meters((fresh.horse.along - ride.mount.along).abs())) else 7.0
  Camera {
    width: box.width.round(),
    height: box.height.round(),
    along: meters(ride.mount.along),
    closeness: ((7.0 - apart) / 4.0).clamp(0.0, 1.0),
  }
}

// Pauses the ride in a window of this size, and calls `read` once the camera has come to rest.
pub fn look_at(ride: Shadowed, width: Int, height: Int, read: fn(Still)) {
  tab = ride.tab
  tab.press("escape")
  wait(4s)
  tab.resize(width, height, pixel_ratio: 2.0)
  wait(200ms)
  read(Still { tab, camera: resting_camera(tab, ride.twin) })
  tab.resize(390, 640)
  tab.click("Ride on")
}

pub fn Still.color_at(self, point: Point) -> TestColor {
  @tab.color_at(css("canvas"), point.0, point.1)
}

// The point on the ground that's this many meters ahead of a horse, and nearer than it.
pub fn Still.beside(self, runner: Horse, ahead: F64, nearer: F64) -> Point {
  @camera.point(meters(runner.along) + ahead, meters(runner.across) + nearer)
}

// The point in the air that's this many meters ahead of a horse, and above its ground.
pub fn Still.above(self, runner: Horse, ahead: F64, height: F64) -> Point {
  (x, y) = @beside(runner, ahead, 0.0)
  (x, y - height * @camera.scale(meters(runner.across)))
}
