#!/bin/sh
# Follows README.md as a newcomer would: adds the package to new projects, and runs the examples.
# Run it from the package's folder. It takes minutes, since `stet add` proves the package afresh.
set -eu

package=$PWD
work=$(mktemp -d)
trap 'rm -rf "$work"' EXIT

fail() {
  echo "FAILED: $1" >&2
  exit 1
}

# Creates a project with the given name and kind, and goes into it.
start() {
  cd "$work"
  stet new "$@" >/dev/null
  cd "$1"
}

# Runs stet, which has to succeed with no warning that something isn't proved.
run_stet() {
  status=0
  stet "$@" >"$work/log" 2>&1 || status=$?
  if [ "$status" -ne 0 ] || grep -q -e 'NOT PROVED' -e 'NOT READY' "$work/log"; then
    cat "$work/log" >&2
    fail "stet $1 in $(basename "$PWD"), with status $status"
  fi
}

# Makes one of README.md's examples the program, counting from 1.
use_example() {
  awk -v wanted="$1" '/^```/ { inside = ($0 == "```stet" && ++count == wanted); next } inside' \
    "$package/README.md" >src/main.stet
}

# Builds an example, which has to print just the lines that follow its number.
expect_example() {
  number=$1
  shift
  use_example "$number"
  run_stet build
  tmp/main >"$work/printed"
  printf '%s\n' "$@" | diff - "$work/printed" || fail "example $number printed something else"
}

start empty_program tool empty
run_stet add "$package" shapes/orientations
expect_example 1 '2.0' '[0, 1] at 0.0' '[2] at 40.0'
expect_example 2 '60.0 about 0.577, 0.577, 0.577'
expect_example 3 '[0, 1, 2] weigh 6, at 10.0' '[4, 5] weigh 4, at 40.5' 'strays: [3]'
run_stet prove

start empty_library package empty
run_stet add "$package" shapes/orientations

start sample_package package
run_stet add "$package" shapes/orientations

start with_example tool empty
use_example 3
run_stet add "$package" shapes/orientations

# The older copy is the last one from before clustering had patches.
mkdir "$work/older"
git -C "$package" archive 84f6c40 | tar -x -C "$work/older"
start with_older_copy tool empty
run_stet add "$work/older" shapes/orientations
run_stet add "$package" shapes/orientations

echo "README.md works at every step."
