test "a seed always gives the same route, and another seed a different one" {
  expect Route(7) == Route(7)
  expect Route(7).ground != Route(8).ground and Route(7).stations != Route(8).stations
}

test "each horse has its own name and coat, and a stride unlike the last one's" (seed: Seed) {
  route = Route(seed)
  horses = [route.first_horse] + route.stations.map(station => station.horse)
  expect Set.of(horses.map(one => one.name)).size == 6
  expect Set.of(horses.map(one => one.coat)).size == 6
  for index in 1..6 {
    expect (horses[index].stride - horses[index - 1].stride).abs() >= 300
  }
}

test "there are obstacles, but none in a station's yard" (seed: Seed) {
  route = Route(seed)
  expect route.ground.placed.size > 30
  for station in route.stations {
    expect route.ground.placed.all(one => (one.obstacle.along - station.along).abs() > 30_000)
  }
}
