import ./rules/coach
import ./rules/ride { Ride }
import ./rules/route { Route, Seed }
import ./rules/samples { sample_horse }

test "each horse's prints are placed from the middle of the change" {
  prints: List<Print> = [Print { along: 1_000, across: 0 }, Print { along: 15_000, across: 6_000 }]
  from = Horse { ..sample_horse(along: 19_500, across: 5_500), prints }
  to = sample_horse(along: 20_500, across: 4_500)
  drawn = Diagram(Crossing { from, to, ticks: 0 })
  expect drawn.from.prints == [Spot { x: 210.0, y: 85.0 }]
  expect drawn.from.horse == Spot { x: 300.0, y: 70.0 }
  expect drawn.to == Track { prints: [], horse: Spot { x: 320.0, y: 40.0 } }
}

test "every real change shows over a stride of both horses, inside its frame" {
  var ride = Ride(Route(each(1..=10)))
  while not ride.is_delivered() { coach.autopilot(edit ride) }
  for outcome in ride.outcomes {
    :changed(crossing) = outcome else panic("the autopilot missed a change")
    drawn = Diagram(crossing)
    for track in [drawn.from, drawn.to] {
      expect track.prints.size >= 7
      expect track.prints.all(spot => 0.0 < spot.x < width and 0.0 < spot.y < height)
    }
  }
}
