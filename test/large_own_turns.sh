#!/bin/sh
# Checks that own turns for a million pairs of cubes take seconds at most, in an optimized build.
set -eu

stet build bench/own_turns.stet -o tmp/own_turns
tmp/own_turns
