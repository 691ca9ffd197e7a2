#!/bin/sh
# Checks that inner/any_caller.stet leaves out no inner module.
set -eu

for file in inner/*.stet; do
  name=$(basename "$file" .stet)
  if [ "$name" = any_caller ] || grep -q '^part of ' "$file"; then continue; fi
  if ! grep -qx "import ./$name" inner/any_caller.stet; then
    echo "inner/any_caller.stet has to import ./$name" >&2
    exit 1
  fi
done
