#!/bin/sh
# Checks that clustering 100,000 cubes takes seconds. A .stet script wouldn't be optimized as a
# user's program is, so this one builds the benchmark.
set -eu

stet build bench/clusters.stet -o tmp/clusters
tmp/clusters
