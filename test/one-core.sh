#!/bin/sh
# Checks that the built program, $PROGRAM, lays the same street on one core as on all of them.
set -eu

if command -v taskset > /dev/null; then
  core=$(taskset -cp $$ | sed 's/.*: //; s/[-,].*//')
  "$PROGRAM" lay all --pixels 512
  taskset -c "$core" "$PROGRAM" lay one --pixels 512
  for name in color height roughness shine puddle preview; do
    cmp "all/$name.ppm" "one/$name.ppm"
  done
fi
