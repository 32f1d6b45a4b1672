#!/bin/sh
# Rides all 9,999 routes, where the gate draws only some. Run it after a change to site/src/rules.
# It adds its test to a copy of the rules, since the gate would run any .tests file in the project.
set -eu
copy=$(mktemp -d)
trap 'rm -rf "$copy"' EXIT
cp -R "$(dirname "$0")/../site/src/rules/." "$copy"
cat >> "$copy/coach.tests" <<'END'

test "every route" {
  set_time_limit(20m)
  seed = each(1..=route.last_seed)
  expect_good_demonstration(seed)
  expect_no_fresh_horse_stumbles(seed)
}
END
stet test --optimized --only "every route" "$copy/coach.tests"
