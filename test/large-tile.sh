#!/bin/sh
# Runs the built program, $PROGRAM, on the largest tile, where a pixel is as large as a stone.
set -eu

# About three quarters of it is stone. Bare sand has a mean red of 81, and fine pictures about 115.
"$PROGRAM" lay street --pattern fans --tile 100000 --rain 0 --moss 0
tail -c $((3 * 1024 * 1024)) street/color.ppm | od -An -v -tu1 -w3 |
  awk '{ red += $1 } END { print "mean red:", red / NR; exit !(110 < red / NR && red / NR < 120) }'
