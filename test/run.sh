#!/bin/sh
# Runs the built program, $PROGRAM, at full size. PIXELS sets another size.
set -eu
pixels=${PIXELS:-2048}

"$PROGRAM" lay street --pattern fans --pixels "$pixels"
for name in color height roughness shine puddle preview; do
  test "$(head -n 3 "street/$name.ppm" | tail -n 1)" = "$pixels $pixels"
done

# One tile's length down a track visits every row, and ends on the pixel that it began on.
"$PROGRAM" ride street/height.ppm 600,0 600,2400 > bumps.csv
test "$(wc -l < bumps.csv)" -eq $((pixels + 2))
test "$(sed -n 2p bumps.csv | cut -d, -f2-4)" = "$(tail -n 1 bumps.csv | cut -d, -f2-4)"

# Its heights are the picture's own bytes.
header=$(head -n 4 street/height.ppm | wc -c)
awk 'NR % 97 == 2' bumps.csv | while IFS=, read -r _ column row ground _; do
  stored=$(od -An -tu1 -N2 -j $((header + 6 * (row * pixels + column))) street/height.ppm |
    awk '{ printf "%.3f", ($1 * 256 + $2) / 1000 }')
  test "$stored" = "$ground"
done

# Such a ride loops without a jolt, even if it starts in a joint, as this one does.
"$PROGRAM" ride street/height.ppm 1240,0 1240,2400 > lap.csv
test "$(sed -n 2p lap.csv | cut -d, -f2-)" = "$(tail -n 1 lap.csv | cut -d, -f2-)"

# A cart's front left wheel takes that ride, here on the widest tire.
"$PROGRAM" ride street/height.ppm 1240,0 1240,2400 --tire 1000 > wide.csv
"$PROGRAM" cart street/height.ppm 640,-900 640,1500 --tire 1000 --sound cart.wav > cart.csv
test "$(tail -n 1 cart.csv | cut -d, -f2)" = "$(tail -n 1 wide.csv | cut -d, -f5)"

# A flood puts every pixel over the puddle depth. The ground stays, and so does some shallow water.
ground=$(cksum < street/height.ppm)
"$PROGRAM" lay street --pattern fans --pixels "$pixels" --rain 1000 --puddle-depth 4
test "$(cksum < street/height.ppm)" = "$ground"
"$PROGRAM" ride street/puddle.ppm 0,0 2400,24000 --tile 2400 --radius 0 > depths.csv
awk -F, 'NR > 1 && $4 > most { most = $4 } END { exit !(0 < most && most <= 4) }' depths.csv

# The longest straight path, over a tile with thousands of stones.
"$PROGRAM" lay square --tile 12000 --pixels 512
"$PROGRAM" ride square/height.ppm -1000000,-1000000 1000000,1000000 > long.csv
tail -n 1 long.csv | grep -q '^28284'

# A seed gives the same pictures on one core as on all of them.
if command -v taskset > /dev/null; then
  core=$(taskset -cp $$ | sed 's/.*: //; s/[-,].*//')
  "$PROGRAM" lay all --pixels 512
  taskset -c "$core" "$PROGRAM" lay one --pixels 512
  for name in color height roughness shine puddle preview; do
    cmp "all/$name.ppm" "one/$name.ppm"
  done
fi
