import test_tabs
import ../rules/coach { advised_aids }
import ../shadow { Shadowed }
import ../stills { Still, look_at }
import ./shapes { Point }

with test_tabs

// Nothing but the rider has these two colors. The mount's blanket and the rider's scarf are as red
// as the mailbag.
const trousers = 0x34486b
const shirt = 0xf6ecd4
const red = 0xc62f22

// The coats of route 1860's first two horses.
const dolly = 0x5f3520
const quill = 0x7d4425

data Pixel { at: Point, color: Int }

// Every fourth pixel from one side of the canvas to the other, at all the heights where a rider
// could be on any of the horses. It stops short of the red signs at the right edge.
fn scan(still: Still, ride: Ride) -> List<Pixel> {
  horses = [ride.mount] + [ride.fresh, ride.spare].filter_map(loose => loose?.horse)
  top = horses.map(one => still.above(one, 0.0, 3.1).1.to_int_clamped()).min() else 0
  bottom = horses.map(one => still.above(one, 0.0, 1.2).1.to_int_clamped()).max() else 0
  var pixels = List<Pixel>()
  for y in top..bottom by 4 {
    for x in 0..355 by 4 {
      at = (F64(x), F64(y))
      color = still.color_at(at)
      pixels.push(Pixel { at, color: (color.r << 16) | (color.g << 8) | color.b })
    }
  }

  pixels
}

// A picture's pixels, in meters ahead of and above the middle of the rider's trousers.
data Sighting { seat: Point, pixels: List<Pixel> }

fn Sighting.places_of(self, color: Int) -> List<Point> {
  @pixels.filter(pixel => pixel.color == color).map(pixel => pixel.at)
}

// Expects there to be just one rider, who has the only mailbag.
fn find_rider(still: Still, ride: Ride) -> Sighting {
  pixels = scan(still, ride)
  legs = pixels.filter(pixel => pixel.color == trousers)
  expect not legs.is_empty()
  seat = (legs.sum(one => one.at.0) / F64(legs.size), legs.sum(one => one.at.1) / F64(legs.size))
  scale = still.camera.scale(camera.meters(ride.mount.across))
  seen = Sighting {
    seat,
    pixels: pixels.map(pixel => {
      Pixel { ..pixel, at: ((pixel.at.0 - seat.0) / scale, (seat.1 - pixel.at.1) / scale) }
    }),
  }

  expect seen.places_of(trousers).all(((ahead, up)) => ahead.hypot(up) < 0.45)
  expect not seen.places_of(shirt).is_empty()
  expect seen.places_of(shirt).all(((ahead, up)) => ahead.hypot(up) < 0.8)

  // The mailbag hangs behind the rider, above the blanket and below the scarf.
  expect seen.places_of(red).any(((ahead, up)) => -0.7 < ahead < -0.2 and 0.05 < up < 0.45)
  expect seen.places_of(red).all(((ahead, up)) => up < -0.1 or ahead.hypot(up) < 1.0)
  seen
}

// Expects the one rider to be on the mount, with this coat on the chest and neck in front.
fn expect_rider_on(ride: Shadowed, coat: Int) {
  look_at(ride, 390, 640, still => {
    seen = find_rider(still, ride.twin)

    // The rider rises and falls with the horse, and swings a leg back in a wobble. A stumble would
    // throw both of them higher than this.
    expect ride.twin.mount.stumbling == 0
    (left, top) = still.above(ride.twin.mount, -0.3, 2.05)
    (right, bottom) = still.above(ride.twin.mount, 0.3, 1.45)
    expect left < seen.seat.0 < right and top < seen.seat.1 < bottom
    expect seen.places_of(red).all(((ahead, up)) => ahead.hypot(up) < 1.0)

    front = seen.pixels.filter(pixel => 0.4 < pixel.at.0 < 1.2 and -0.9 < pixel.at.1 < 0.0)
    expect [dolly, quill].max_by(color => front.count(pixel => pixel.color == color)) == coat
    expect front.count(pixel => pixel.color == coat) >= 3

    // The other horse is in the picture too, so a rider on it would have been seen.
    expect not seen.places_of(if coat == dolly { quill } else { dolly }).is_empty()
  })
}

test "after a good step, there's one rider with the mailbag, on the fresh horse" {
  set_time_limit(5m)
  var ride = Shadowed.timed_ride()
  ride.ride_until(advised_aids, twin => twin.is_ready())
  expect_rider_on(ride, dolly)
  expect ride.step_across() == :crossed

  // In the leap, the rider is over neither saddle, and the red blanket is ahead.
  ride.ride_for(advised_aids, looks: 1)
  look_at(ride, 390, 640, still => {
    blanket = find_rider(still, ride.twin).places_of(red).filter(((_, up)) => up < -0.5)
    expect not blanket.is_empty() and blanket.all(((ahead, _)) => ahead > 0.0)
  })

  ride.ride_for(advised_aids, looks: 2)
  expect_rider_on(ride, quill)
}

test "after a failed step, there's one rider with the mailbag, still on the old horse" {
  set_time_limit(5m)
  var ride = Shadowed.timed_ride()
  ride.ride_until(
    advised_aids,
    twin => twin.reading() is some(shown) and shown.gap.meets(shown.limits, :distance),
  )
  expect ride.step_across() == :false_step

  // The rider wobbles for a second.
  ride.ride_for(advised_aids, looks: 2)
  expect ride.twin.seat is :locked_out(_)
  expect_rider_on(ride, dolly)
  ride.ride_for(advised_aids, looks: 3)
  expect ride.twin.seat == :steady
  expect_rider_on(ride, dolly)
}
