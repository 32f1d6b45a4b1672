// Puts a whole frame together, from the back to the front.
import browser
import ../rules/ride { Ride }
import ../rules/route { due_ticks }
import ./camera { Camera, meters }
import ./grass
import ./light { Light }
import ./shapes { Pen }
import ./sky

pub fn draw(pen: Pen, width: F64, height: F64, ride: Ride) {
  camera = Camera { width, height, along: meters(ride.mount.along) }
  light = Light { lateness: F64(ride.ticks) / F64(due_ticks) }
  seed = ride.route.seed
  pen.line_cap = :round
  pen.line_join = :round
  sky.draw(pen, camera, light, seed)
  grass.draw(pen, camera, light, seed)
  grass.draw_verge(pen, camera, light, seed)
}
