#!/bin/sh
# Rides the longest straight path with the built program, $PROGRAM, over a tile with thousands of
# stones.
set -eu

"$PROGRAM" lay square --tile 12000 --pixels 512
"$PROGRAM" ride square/height.ppm -1000000,-1000000 1000000,1000000 > long.csv
tail -n 1 long.csv | grep -q '^28284'
