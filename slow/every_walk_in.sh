#!/bin/sh
# Tests all 9,999 walk-ins, which takes about 20 minutes on four cores. Run it from the project's
# top. The tests' file is only there while this runs, since `stet test` would otherwise find it.
set -e
trap 'rm -f slow/every_walk_in.tests' EXIT
{
  echo 'import /site/src/rules/walk_in { expect_sound }'
  for first in $(seq 1 250 9999); do
    echo "test \"the walk-ins from No. $first are sound\" {"
    echo "  set_time_limit(30m)"
    echo "  expect_sound(each($first..min($first + 250, 10000)))"
    echo "}"
  done
} > slow/every_walk_in.tests
stet test --optimized slow/every_walk_in.tests
