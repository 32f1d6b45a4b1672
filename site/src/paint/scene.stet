// Puts a whole frame together, from the back to the front.
import browser
import math { pi }
import ../rules/ground { Obstacle }
import ../rules/loose { Loose, frayed_nerves }
import ../rules/ride { Ride, lockout_ticks, step_ticks, yard_across }
import ../rules/route { due_ticks }
import ./buildings
import ./camera { Camera, meters }
import ./colors
import ./figure
import ./grass
import ./guides
import ./light { Light }
import ./obstacles
import ./pose { Pose }
import ./rider
import ./shapes { Pen, mix }
import ./sky
import ./tracks

// The rider moves with the back of `pose`, and is `lift` meters clear of its saddle.
data Perch { pose: Pose, stretch: F64 = 0.0, lift: F64 = 0.0, depth: F64 }

type Piece = horse(Pose, blanket: Text) | rider(Perch) | obstacle(Obstacle)

// `lens` is the camera, before it has been pointed at the rider.
pub fn draw(pen: Pen, lens: Camera, ride: Ride, part_tick: F64) {
  perch = perch_of(ride, part_tick)
  camera = Camera { ..lens, along: perch.pose.along }
  light = Light { lateness: F64(ride.ticks) / F64(due_ticks) }
  pen.line_cap = :round
  pen.line_join = :round
  draw_country(pen, camera, light, ride)
  draw_guides_below(pen, camera, ride, part_tick)

  var pieces = horses_of(ride, part_tick)
  pieces.push(:rider(perch))
  for one in ride.route.ground.placed { pieces.push(:obstacle(one.obstacle)) }
  pieces.sort_with((a, b) => a.depth() < b.depth())
  for piece in pieces { piece.draw(pen, camera) }

  grass.draw_verge(pen, camera, light, ride.route.seed)
  draw_guides_above(pen, camera, ride, part_tick)
}

fn draw_country(pen: Pen, camera: Camera, light: Light, ride: Ride) {
  sky.draw(pen, camera, light, ride.route.seed)
  grass.draw(pen, camera, light, ride.route.seed)
  buildings.draw(pen, camera, ride.route)
  for station in ride.route.stations {
    buildings.draw_groom(pen, camera, station, is_holding: ride.waiting_station() == station)
  }

  tracks.draw(pen, camera, ride.mount)
  if ride.fresh is some(fresh) { tracks.draw(pen, camera, fresh.horse) }
  if ride.spare is some(spare) { tracks.draw(pen, camera, spare.horse) }
}

fn draw_guides_below(pen: Pen, camera: Camera, ride: Ride, part_tick: F64) {
  (some(loose), some(reading)) = (ride.fresh, ride.reading()) else return
  (mount, fresh) = (Pose(ride.mount, part_tick), Pose(loose.horse, part_tick))
  guides.draw_reach(pen, camera, mount, fresh, reading)
  guides.draw_ribbon(pen, camera, loose.horse, fresh, colors.fresh)
  guides.draw_ribbon(pen, camera, ride.mount, mount, colors.mount)
}

fn draw_guides_above(pen: Pen, camera: Camera, ride: Ride, part_tick: F64) {
  for one in ride.route.ground.visible_from(ride.mount.along) {
    guides.draw_warning(pen, camera, ride.mount, one.obstacle)
  }

  (some(loose), some(reading)) = (ride.fresh, ride.reading()) else return
  guides.draw_lamps(pen, camera, Pose(ride.mount, part_tick), Pose(loose.horse, part_tick), reading)
}

fn horses_of(ride: Ride, part_tick: F64) -> List<Piece> {
  var horses: List<Piece> = [:horse(Pose(ride.mount, part_tick), colors.mount)]
  if ride.fresh is some(fresh) {
    horses.push(:horse(wary_pose(fresh, part_tick), colors.fresh))
  }

  if ride.spare is some(spare) { horses.push(:horse(Pose(spare.horse, part_tick), "#8b7d68")) }
  if ride.waiting_station() is some(station) {
    (along, across) = (meters(station.along), meters(yard_across))
    horses.push(:horse(Pose { coat: station.horse.coat, along, across }, colors.fresh))
  }

  horses
}

// A nervous horse carries its head higher and higher, until it shies.
fn wary_pose(fresh: Loose, part_tick: F64) -> Pose {
  alarm = max(F64(fresh.nerves) / F64(frayed_nerves), min(F64(fresh.shying) / 15.0, 1.3))
  Pose { ..Pose(fresh.horse, part_tick), head_lift: 0.45 * alarm }
}

fn perch_of(ride: Ride, part_tick: F64) -> Perch {
  mount = Pose(ride.mount, part_tick)
  if ride.seat is :stepping(left) and ride.spare is some(spare) {
    from = Pose(spare.horse, part_tick)
    done = 1.0 - (F64(left) - part_tick) / F64(step_ticks)
    (along, across) = (mix(from.along, mount.along, done), mix(from.across, mount.across, done))
    arch = (done * pi).sin()
    depth = max(from.across, mount.across)
    return Perch { pose: Pose { ..mount, along, across }, stretch: arch, lift: 0.5 * arch, depth }
  }

  if ride.seat is :locked_out(left) {
    wobble = ((F64(left) - part_tick) / F64(lockout_ticks) * pi).sin()
    return Perch { pose: mount, stretch: wobble, lift: 0.1 * wobble, depth: mount.across }
  }

  Perch { pose: mount, depth: mount.across }
}

fn Piece.depth(self) -> F64 {
  match self {
    :horse(pose, _) => pose.across
    :rider(perch) => perch.depth
    :obstacle(obstacle) => meters(obstacle.across)
  }
}

fn Piece.draw(self, pen: Pen, camera: Camera) {
  match self {
    :horse(pose, blanket) => camera.stand(pen, pose.along, pose.across, () => {
      figure.draw_shadow(pen, pose)
      figure.draw(pen, pose, blanket)
    })
    :rider(perch) => camera.stand(pen, perch.pose.along, perch.pose.across, () => {
      pen.translate(0.0, perch.lift)
      figure.on_back(pen, perch.pose, () => rider.draw(pen, perch.pose, perch.stretch))
    })
    :obstacle(obstacle) => obstacles.draw(pen, camera, obstacle)
  }
}
