#!/bin/sh
# Checks that inner/proved.stet leaves out no inner module.
set -eu

for file in inner/*.stet; do
  name=$(basename "$file" .stet)
  if [ "$name" = proved ] || grep -q '^part of ' "$file"; then continue; fi
  if ! grep -qx "import ./$name" inner/proved.stet; then
    echo "inner/proved.stet has to import ./$name" >&2
    exit 1
  fi
done
