# Cobblestones Without Seams

Lays worn stones in rows or fans on a tile that wraps, and saves matching pictures of it for a game. It also prints the bumps along any wheel path, straight from the height picture.

Build it with `stet release -o out/cobbles`. All lengths are in millimeters.

    out/cobbles lay out/street
    out/cobbles lay out/square --pattern fans --track-depth 0 --rain 0.4 --moss 70
    out/cobbles lay out/lane --tile 1800 --length 90-150 --width 80-100 --joint 12 --track 300 --track 1400 --seed 7
    out/cobbles ride out/street/height.ppm 600,0 600,4800 1500,7000 --radius 250 > out/bumps.csv

## lay
`lay --help` lists the options. By default the tile is 2400 mm and 1024 pixels square, and carts drive from top to bottom. Look at preview.ppm first.

| File | What it holds |
|-|-|
| color.ppm | The color in sRGB, with no lighting |
| height.ppm | The solid ground, in 16-bit gray. One level is 0.001 mm, so white is 65.535 mm |
| puddle.ppm | The depth of water on the same scale, so it looks dark. Any level above 0 is water, whose surface is height + puddle |
| roughness.ppm | Black for a mirror, white for matte |
| shine.ppm | The negative of roughness |
| preview.ppm | The street in sunlight |

The default size takes under a second. The largest, 16384 pixels, takes three minutes and 4.4 GB of memory on four cores. Fitting slows with the square of the number of stones: a 20 m tile of fans takes 7 seconds.

## ride
`ride` follows straight lines through X,Y points, measured from the picture's top left corner, over as many tiles as you like. It prints a CSV line for each pixel on the way:

- `distance_mm` is how far the wheel has come.
- `column` and `row` are the pixel, and `ground_mm` is its height in height.ppm.
- `wheel_mm` is the height of the bottom of a rigid wheel, which bridges narrow joints. This is what shakes the cargo.

The tile's size is a comment in the picture's header. If an image editor drops it, give `--tile`.

## What's proved, checked and tested
Proved:
- No point lies in two stones' outlines, on the tile or across its edges. Each pixel is given to just the stone whose outline holds it.
- A stone's outline covers the same places on every tile, so the part that leaves one edge is there at the opposite one.
- The lengths that a course is divided into add up to it exactly, and are within the chosen sizes whenever that is possible. Making stones of those lengths is only tested.
- The 16-bit pictures hold each height or depth that they're given. Each bump's ground height is the number in the picture's bytes at the bump's pixel. Reading the header, choosing the pixels and printing the numbers are only tested.
- The wheel is never below the ground under its axle, or above the path's highest point.
- No picture is saved until removing the old ones has succeeded.

Checked on every run, which stops before saving anything if the check fails:
- No wet pixel has a lower surface beside it. From that it's proved that every puddle is level, and that water could reach no lower surface without first climbing to the height of its own surface.
- Every height fits the height picture.

Only tested:
- Doming and chipping stay inside a stone's outline, joints are at least as wide as asked, and the pictures match and show no seam.
- The rain comes to rest, collects in the right hollows, and isn't lost on the way.
- The patterns, the tracks, the moss, the wheel's exact height, and that a seed repeats its street.

test/run.sh runs the built program, and slow/largest.sh does so at the largest size.
