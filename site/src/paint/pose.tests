import ../rules/samples { sample_horse }

test "horses that are in step rise and fall together, and those half a stride out don't" {
  top = Pose(sample_horse(phase: 0), 0.0)
  expect top.rise() == 0.11
  expect Pose(sample_horse(speed: 11_000, phase: 0), 0.0).rise() == top.rise()
  expect Pose(sample_horse(phase: 5_000), 0.0).rise() == -0.11
}

test "between ticks, a horse is drawn part of the way to the next" {
  pose = Pose(sample_horse(along: 1_000), 0.5)
  expect pose.along.is_near(1.1, 0.0001) and pose.phase.is_near(0.02, 0.0001)
}
