#!/bin/sh
# Rides all 9,999 routes, where the gate draws only some. Run it after a change to site/src/rules.
# It adds its test to a copy of the rules, since the gate would run any .tests file in the project.
set -eu
copy=$(mktemp -d)
trap 'rm -rf "$copy"' EXIT
cp -R "$(dirname "$0")/../site/src/rules/." "$copy"
cat >> "$copy/coach.tests" <<'END'

test "every route" {
  set_time_limit(20m)
  seed = each(1..=route.last_seed)
  expect_good_demonstration(seed)
  expect_no_fresh_horse_stumbles(seed)
}
END
cat >> "$copy/lookout.tests" <<'END'

test "every route's clumps" {
  set_time_limit(20m)
  ground = Route(each(1..=9_999)).ground
  for clump in clumps(ground) {
    for across in [0, 5_000, trail_width] {
      for speed in [15_000, top_speed] {
        mount = coming_up_to(clump, across, speed)
        if not expect_no_needless_delay(ground, mount) {
          expect ride_by_warnings(ground, mount, urges: true).stumbling == 0
        }
      }
    }
  }
}
END
stet test --optimized --only "every route" "$copy/coach.tests" "$copy/lookout.tests"
