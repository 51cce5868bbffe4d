#!/bin/sh
# Lays a large street with the built program, $PROGRAM, and checks that wheels follow its height
# picture. PIXELS sets another size.
set -eu
pixels=${PIXELS:-2048}

"$PROGRAM" lay street --pattern fans --pixels "$pixels"
for name in color height roughness shine puddle preview; do
  test "$(head -n 3 "street/$name.ppm" | tail -n 1)" = "$pixels $pixels"
done

# One tile's length down a track visits every row, and ends on the pixel that it began on.
"$PROGRAM" ride street/height.ppm 600,0 600,2400 > bumps.csv
test "$(wc -l < bumps.csv)" -eq $((pixels + 2))
test "$(sed -n 2p bumps.csv | cut -d, -f2-4)" = "$(tail -n 1 bumps.csv | cut -d, -f2-4)"

# Its heights are the picture's own bytes.
header=$(head -n 4 street/height.ppm | wc -c)
awk 'NR % 97 == 2' bumps.csv | while IFS=, read -r _ column row ground _; do
  stored=$(od -An -tu1 -N2 -j $((header + 6 * (row * pixels + column))) street/height.ppm |
    awk '{ printf "%.3f", ($1 * 256 + $2) / 1000 }')
  test "$stored" = "$ground"
done

# Such a ride loops without a jolt, even if it starts in a joint, as this one does.
"$PROGRAM" ride street/height.ppm 1240,0 1240,2400 > lap.csv
test "$(sed -n 2p lap.csv | cut -d, -f2-)" = "$(tail -n 1 lap.csv | cut -d, -f2-)"

# A cart's front left wheel takes that ride, here on the widest tire.
"$PROGRAM" ride street/height.ppm 1240,0 1240,2400 --tire 1000 > wide.csv
"$PROGRAM" cart street/height.ppm 640,-900 640,1500 --tire 1000 --sound cart.wav > cart.csv
test "$(tail -n 1 cart.csv | cut -d, -f2)" = "$(tail -n 1 wide.csv | cut -d, -f5)"
