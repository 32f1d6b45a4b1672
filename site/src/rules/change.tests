import ./samples { sample_horse }

test "a gap is measured in the gauges' units" {
  fresh = sample_horse(along: 1_200, across: 4_100, speed: 11_000, phase: 1_250)
  expect gap_between(sample_horse(), fresh) == Gap { distance: 15, speed: 36, stride: 13 }
}

test "strides are compared the short way round" {
  (late, early) = (sample_horse(phase: 9_800), sample_horse(phase: 300))
  expect stride_lead(early, late) == 500 and stride_lead(late, early) == -500
  expect gap_between(late, early).stride == 5
}

test "each limit may be met exactly, and not passed by the least amount" {
  mount = sample_horse()
  expect can_change(mount, sample_horse(along: 2_200, speed: 11_111, phase: 1_400))
  expect not can_change(mount, sample_horse(along: 2_200, across: 5_001))
  expect not can_change(mount, sample_horse(speed: 11_112))
  expect not can_change(mount, sample_horse(phase: 1_401))
}

test "the limits are those of the fresh horse" {
  (steady, skittish) = (sample_horse(), sample_horse(along: 2_000, shyness: :skittish))
  expect can_change(skittish, steady) and not can_change(steady, skittish)
}

test "the worst measure sets the grade" {
  limits = limits_for(:watchful)
  expect Gap { distance: 13, speed: 0, stride: 7 }.grade(limits) == :seamless
  expect Gap { distance: 13, speed: 0, stride: 8 }.grade(limits) == :clean
  expect Gap { distance: 10, speed: 32, stride: 0 }.grade(limits) == :narrow
}

test "a change is seamless up to 65% of its limit, and clean up to 90%" {
  (apart, label) = each((1_300, "Seamless"), (1_400, "Clean"), (1_800, "Clean"), (1_900, "Narrow"))
  (gap, limits) = (gap_between(sample_horse(), sample_horse(along: apart)), limits_for(:watchful))
  expect limits.distance == 20 and gap.grade(limits).label == label
}
