#!/bin/sh
# Drives the built program's cart, $PROGRAM, over a default street.
set -eu

"$PROGRAM" lay street

# Two tiles loop, and rattle the cargo.
"$PROGRAM" cart street/height.ppm 1200,0 1200,4800 --sound lap.wav > lap.csv
test "$(sed -n 2p lap.csv | cut -d, -f2-8)" = "$(tail -n 1 lap.csv | cut -d, -f2-8)"
test "$(cut -d, -f10 lap.csv | sort -n | tail -n 1)" -gt 100
test "$(wc -c < lap.wav)" -eq $((44 + 96 * 1600))

# The longest run, of the largest cart, from one end of the points' range to the other.
"$PROGRAM" cart street/height.ppm -1000000,-1000000 1000000,1000000 --speed 4715 \
  --gauge 10000 --wheelbase 10000 --tire 1000 --every 1000 > far.csv
tail -n 1 far.csv | grep -q '^599879,'

# The most lines, and the longest sound.
"$PROGRAM" cart street/height.ppm 1200,-900000 1200,900000 --every 1 --sound long.wav > long.csv
test "$(wc -l < long.csv)" -eq 600002
test "$(wc -c < long.wav)" -eq $((44 + 96 * 600000))
