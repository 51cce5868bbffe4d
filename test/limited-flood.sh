#!/bin/sh
# Floods a large street with the built program, $PROGRAM, and limits its puddles' depth. PIXELS sets
# another size.
set -eu
pixels=${PIXELS:-2048}

"$PROGRAM" lay street --pattern fans --pixels "$pixels"

# A flood puts every pixel over the puddle depth. The ground stays, and so does some shallow water.
ground=$(cksum < street/height.ppm)
"$PROGRAM" lay street --pattern fans --pixels "$pixels" --rain 1000 --puddle-depth 4
test "$(cksum < street/height.ppm)" = "$ground"
"$PROGRAM" ride street/puddle.ppm 0,0 2400,24000 --tile 2400 --radius 0 > depths.csv
awk -F, 'NR > 1 && $4 > most { most = $4 } END { exit !(0 < most && most <= 4) }' depths.csv
