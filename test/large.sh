#!/bin/sh
# Builds and runs the checks in large/, each of which exits with 1 if it's wrong or too slow.
set -eu

# Takes a check's name, and then any options for its build.
check() {
  name=$1
  shift
  stet build "large/$name.stet" -o "tmp/$name" "$@"
  "tmp/$name" || { echo "FAILED: large/$name.stet" >&2; return 1; }
}

# These time limits are for an optimized build, like a user's.
(check clusters; check grains; check own_turns) &
optimized=$!

# These have to be met even without one.
(check dense_groups --dev; check many_generators --dev; check near_misses --dev) &
unoptimized=$!

status=0
wait "$optimized" || status=1
wait "$unoptimized" || status=1
exit "$status"
