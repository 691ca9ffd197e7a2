#!/bin/sh
# Checks that large grains take seconds, in an optimized build.
set -eu

stet build bench/grains.stet -o tmp/grains
tmp/grains
