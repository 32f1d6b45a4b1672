import ./samples { boulders, sample_horse }

test "a horse gets as far as its sure sight, unless it can't turn in time" {
  // It has to move 950 mm, which takes 14 ticks, and it covers 2,486 mm in the first 13.
  (start, whole_way) = (spot(5_000).widened(), 34_001)
  expect clear_run(Ground(), 0, 10_000, start) == whole_way
  expect clear_run(boulders([(4_486, 5_000)]), 0, 10_000, start) == whole_way
  expect clear_run(boulders([(4_485, 5_000)]), 0, 10_000, start) == 2_486
}

test "a horse can thread a gap with no room to spare, but not a narrower one" {
  expect clear_run(boulders([(3_000, 4_050), (3_000, 5_950)]), 0, 10_000, spot(5_000)) == 34_001
  expect clear_run(boulders([(3_000, 4_050), (3_000, 5_949)]), 0, 10_000, spot(5_000)) < 2_000
}

test "a horse can't dodge off the edge of the trail" {
  expect clear_run(boulders([(3_000, 950)]), 0, 10_000, spot(100).widened()) == 34_001
  expect clear_run(boulders([(3_000, 949)]), 0, 10_000, spot(100).widened()) < 2_000
}

test "a horse takes the step that it wants, until that would cost it its way through" {
  runner = sample_horse()
  expect best_step(boulders([(20_000, 5_000)]), runner, 5_000) == 5_000

  // After this step there are 13 more, which make up 936 mm of the 950.
  expect best_step(boulders([(4_486, 5_000)]), runner, 5_010) == 5_014
  expect best_step(boulders([(4_486, 5_000)]), runner, 4_990) == 4_986
}

test "a horse that can't get past a far obstacle still keeps off a near one" {
  trail = boulders([(1_000, 4_050), (5_000, 4_500), (5_000, 6_000)])
  expect best_step(trail, sample_horse(), 4_930) == 5_000
}
