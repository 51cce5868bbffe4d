# Cobblestones Without Seams

This program makes cobbled streets for a game, so that a street can look right and also rattle the cargo that's driven over it. It lays worn stones in rows or fans on a square tile that repeats without seams, and saves matching pictures of the tile's color, height, roughness and puddles. It can then roll a wheel or drive a cart over the height picture, and print how they move.

## A first street
Build the program, and lay a street in the folder out/street:

    stet release -o out/cobbles
    out/cobbles lay out/street

`lay` prints nothing, and saves six pictures. Open out/street/preview.ppm to see the street in sunlight. It's 2400 mm square, and has two worn cart tracks that run from top to bottom. All lengths are in millimeters, and a point is written as X,Y, measured from the picture's top left corner.

Now roll one wheel down the left track:

    out/cobbles ride out/street/height.ppm 600,0 600,2400

This prints a line for each pixel on the way, with the height of the ground and of the wheel's bottom. The wheel is often a little higher, since it rests on the stone around it. The table begins:

    distance_mm,column,row,ground_mm,wheel_mm
    0.000,256,0,36.908,37.266
    2.344,256,1,37.109,37.306
    4.688,256,2,37.303,37.334

Then drive a loaded cart down the middle of two tiles, and save its sound:

    out/cobbles cart out/street/height.ppm 1200,0 1200,4800 --sound out/cart.wav

This prints a line for every 10 ms, with the heights of the four wheels, the height and tilt of the cart's bed, and the hops and knocks of its cargo. The table begins:

    time_ms,front_left_mm,front_right_mm,rear_left_mm,rear_right_mm,bed_mm,roll_deg,pitch_deg,hop_mm,knock_mm_s
    0,37.343,38.340,35.369,38.167,37.305,-0.091,0.034,0.000,0
    10,37.277,38.460,35.301,39.085,37.531,-0.119,0.022,0.000,17
    20,36.779,37.753,34.760,38.854,37.037,-0.121,0.015,0.009,18

Each command lists its options if you give it `--help`. These lay a mossy square of fans, a narrow lane and a street of shallow puddles, and save a ride that turns a corner:

    out/cobbles lay out/square --pattern fans --track-depth 0 --rain 0.4 --moss 70
    out/cobbles lay out/lane --tile 1800 --length 90-150 --width 80-100 --joint 12 --track 300 --track 1400 --seed 7
    out/cobbles lay out/wet --rain 5 --puddle-depth 4
    out/cobbles ride out/street/height.ppm 600,0 600,4800 1500,7000 --radius 250 > out/bumps.csv

The next three sections give each command's exact rules, and NOTES.md has the finer points.

## lay
By default the tile is 2400 mm and 1024 pixels square. `lay` saves these pictures of it:

| File | What it holds |
|-|-|
| color.ppm | The color in sRGB, with no lighting |
| height.ppm | The solid ground, in 16-bit gray. One level is 0.001 mm, so white is 65.535 mm |
| puddle.ppm | The depth of water on the same scale, so it looks dark. Any level above 0 is water, whose surface is height + puddle |
| roughness.ppm | Black for a mirror, white for matte |
| shine.ppm | The negative of roughness |
| preview.ppm | The street in sunlight |

`--puddle-depth` is the deepest that water may be, as a whole number from 0 to 65. By default there's no limit. With heavy rain, a low limit keeps the stones showing in the tracks, but leaves most of the street dry: `--rain 5 --puddle-depth 4` wets 11% of the pixels, where the default street has 20%. The limit applies last, once the rain has come to rest and the puddles have dried by 1.2 mm. A puddle that's too deep sinks just far enough, and stays level, so it may shrink or break into smaller ones. The water that's taken is gone. All the pictures show what's left, so 0 gives the same as `--rain 0`.

Under pixels that are over three stones across, the stones lie a little differently than in a finer picture of the same street, because the courses wander less.

`lay` refuses these as wrong command lines, before it makes a folder or changes a file:
- A joint that's wider than the smallest stone. That's the lesser of the low ends of `--length` and `--width`, whether given or the pattern's defaults.
- A street of more than 2000000 stones. For both patterns they're counted as tile × tile ÷ ((middle length + joint) × (middle width + joint)), where a middle is halfway along its range, and nothing is rounded.
- Stones whose middle length is more than 30 times their middle width, or the other way round, in either pattern. The middles are those of the ranges, given or default, with no joint added. Exactly 30 times is allowed.

The default size takes under a second. The largest, 16384 pixels, takes three to four minutes and 4.6 GB of memory on four cores with the default stones and tile. More stones take more: a 100 m tile of fans takes over five minutes and 5.7 GB at that size. Lowering a flood with `--puddle-depth` adds a quarter to a half to the time. At the default size that tile of fans, with its million stones, takes 7 seconds and 1 GB. Two million take up to 35 seconds and 2 GB if they're roughly square, but long, thin ones take far more: two million of 10 by 300 mm took up to two minutes and 14 GB.

## ride
`ride` follows straight lines through X,Y points, over as many tiles as you like. It prints a CSV line for each pixel on the way:

- `distance_mm` is how far the wheel has come.
- `column` and `row` are the pixel, and `ground_mm` is its height in height.ppm.
- `wheel_mm` is the height of the bottom of a rigid wheel, which bridges narrow joints. This is what shakes the cargo.

The wheel feels the ground beyond both ends, as if the path went straight on, so it may be above the highest ground that's printed. A leg runs from one point's pixel to the next one's, and is ignored if those are the same. The first leg is repeated backward and the last one forward, step for step, as far as the wheel reaches. On a path that never leaves its first pixel, the wheel stands on the ground.

`--tire` gives the wheel a width, from 0 (the default) to 1000, and changes only `wheel_mm`. At each step, also past the ends, the wheel feels the highest pixel at most half that width away, middle to middle, along the step's row. It looks along the column instead if the leg crosses more columns than rows. A corner belongs to the leg that arrives there, and a path that never leaves its pixel ignores the tire.

A straight ride over whole tiles loops without a jolt. But a lap that turns a corner just where it starts may end at another height. Start a lap in the middle of a straight, at least a radius from its corners. A straight along a row or a column is best, since the two parts of a slanting one may step through different pixels.

The tile's size is a comment in the picture's header. If an image editor drops it, give `--tile`.

## cart
`cart` drives a four-wheeled cart's middle straight from one X,Y point to another. It reads pictures, points, `--radius` and `--tile` as `ride` does. Its other options are whole numbers too:

| Option | Range | Default |
|-|-|-|
| `--tire` | 0-1000 | 50 |
| `--gauge`, between left and right wheels | 1-10000 | 1200 |
| `--wheelbase`, between axles | 1-10000 | 1800 |
| `--speed`, in mm/s | 1-100000 | 3000 |
| `--every`, in ms | 1-1000 | 10 |

The run lasts the points' distance ÷ speed, rounded up to whole milliseconds. Equal points, or over 600000 ms, are a wrong command line. It prints a CSV line for time 0, each later multiple of `--every`, and the end:

- `time_ms` is the time since the start.
- `front_left_mm`, `front_right_mm`, `rear_left_mm` and `rear_right_mm` are the wheels' heights. Each wheel has the `wheel_mm` lines of a ride between the two points plus its offset from the cart's middle. They're spread evenly over the run's time, and joined by straight lines. Driving down the picture, left is the picture's right.
- `bed_mm` is the four wheels' mean.
- `roll_deg` is atan((left mean − right mean) ÷ gauge), and `pitch_deg` is atan((front mean − rear mean) ÷ wheelbase).
- `hop_mm` is the cargo's height above the bed.
- `knock_mm_s` is the hardest knock since the line before, or 0.

The cargo starts on the bed, with no upward speed. Each millisecond that speed drops by 10 mm/s, and the cargo moves by it. If it's then at or below the bed, it's put on the bed and takes the bed's speed. If it had been above the bed, the speed so gained is a knock.

Over whole tiles the wheels, bed, roll and pitch end as they began. The cargo may end in the air.

`--sound FILE` also saves a mono 16-bit WAV, with 48 samples for each millisecond. It rumbles as the wheels rise and fall, and clacks at each knock, louder for harder ones. All runs share one scale of loudness, so level ground is silent and a slow cart is quiet. Whatever rings past the end wraps to the start, so whole tiles loop without a click. FILE can't be the height picture, and a refused run changes no file.

The longest run with the default cart and street takes under 3 seconds and 200 MB, and its sound is 58 MB. The time grows with the pixels that pass under the tires. On a 4096-pixel picture that run takes 15 to 25 seconds, and 250 m on the widest tires takes about 15.

## What's proved
The compiler proves each of these for every run that finishes. They're about the code that does the work. That the command line is read rightly, that each option reaches that code, and that numbers are printed rightly are only tested.

About `lay`:
- No point lies in two stones' outlines, on the tile or across its edges. Each pixel is given to just the stone whose outline holds it.
- A stone's outline covers the same places on every tile, so the part that leaves one edge is there at the opposite one. The dry ground's height, color and roughness repeat with the tile too, and pixels are evenly spaced over its edges.
- The lengths that a course is divided into add up to it exactly, and are within the chosen sizes whenever that is possible.
- Every height fits the height picture, for all allowed options and seeds.
- The color, height, roughness, shine and puddle pictures that `lay` saves are of one street, and each holds its own map of it, pixel for pixel.
- No depth in the puddle picture is over `--puddle-depth`.
- Lowering the puddles to a limit adds no water to any pixel, and changes no height. It takes no more water than it must to meet the limit and leave puddles that are level and can't drain.
- `lay` takes a lock, then removes all six old pictures, and only then saves new ones.

About `ride`:
- Each ground height that `ride` gives is the number in the picture's bytes at that pixel.
- A path starts on its first point's pixel, visits each of the others, and ends on the last.
- `--tile` sets the scale whatever the header says.
- The wheel is never below the ground under its axle, or above the highest ground within half a tire of the pixels that it feels. That ground is the picture's too.

About `cart`:
- A run lasts its distance ÷ speed, rounded up exactly. Equal points and runs over 600000 ms are refused, and no other run is refused for its length.
- Each wheel starts and ends on the first and last of the heights that were worked out for it.
- The cargo is never below the bed, and never loses more than 10 mm/s of upward speed in a millisecond.
- `--every` doesn't change the motion. For each knock, some line at or after its time has one at least as hard, and no line has a knock that didn't happen.
- `cart` saves no sound until its run has been worked out, and then it's that run's. It has 48 samples for each millisecond, and none is beyond ±32000.

## What's checked on every run
`lay` stops before it saves anything if one of these checks fails.

- The joint is no wider than the smallest stone, the count of stones is at most 2000000, and neither middle size is over 30 times the other. It's proved that options which pass these checks are within all three limits.
- No wet pixel has a lower surface beside it, before or after `--puddle-depth` is applied. From that it's proved that every puddle is level, and that water could reach no lower surface without first climbing to the height of its own surface.

## What's only tested
Tests try each of these on chosen or generated inputs, and none is proved.

About stones:
- The patterns, the tracks and the moss are as described, and stones are made in the lengths that their course was divided into.
- Doming and chipping stay inside a stone's outline.
- Odd mixes of stones can be laid without stopping the program, and joints are at least as wide as asked.
- All options that are within the limits are accepted, and a refusal leaves the files alone.
- Stones cover over a twentieth of any street that's accepted, even with the widest joint. Small tiles of fans have the least: `--pattern fans --length 10 --width 10 --joint 10 --tile 106` shows about 9%. Stones of any one size from 10 to 200 mm cover over a tenth of a tile that's eleven stones and joints across.

About water:
- The rain comes to rest, collects in the right hollows, and isn't lost on the way.
- `lay` lowers the puddles no further than `--puddle-depth` asks. The option has no other effect on the ground or the rain, and the other pictures show the water that's left.

About the pictures:
- No picture has a seam, since nothing jumps at an edge. Over an edge, the dry ground runs on to within 0.01 mm, and its color and roughness to within a fraction of a level. Rain, damp rims and the preview's light come out the same when the tile's edges are moved, though rain that has two equally low ways down may take the other one.
- The maps are worked out at the same spots, and the preview shows the same street. The files have the right names and headers, and none is left out.
- A spot on a stone is painted as stone, however large the pixels are, and the same stones have the same mean color and roughness to within 3 levels. Under pixels that are over three stones across, the stones lie a little differently, so those means can be further from a finer picture's.
- `lay` locks and clears the right folder, however its path is spelled, so two runs there can't mix their streets.
- A seed repeats its street, on one core or many. The compiler does check that making a street uses no clock, file or outside source of randomness.

About `ride`:
- A picture's header is read rightly.
- A path takes the right pixels between its points, in order, crosses the right number of tiles, and has the right distances.
- The wheel feels the right pixels past the path's ends, and as many as it reaches. Its tire lies the right way, and its exact height is right.
- A straight ride has the same wheel heights as that stretch of a longer ride that repeats it, so one over whole tiles ends as high as it began.

About `cart`:
- Each wheel has the heights that `ride` gives along its path. The heights in between are right, and so are the bed, roll and pitch.
- Over whole tiles, the wheels, bed, roll and pitch end as they began.
- The right times get a line, and a knock counts toward just the next one.
- The samples are put in a WAV rightly. Level ground is silent, a default run is clearly audible, faster wheels and harder knocks are louder, and the loudest peaks aren't cut flat. The sound wraps from its end to its start, and is the same whatever `--every` is.

## Working on the code
src/main.stet reads the command line and the files. From there, `lay` starts in src/street.stet, `ride` in src/ride.stet and `cart` in src/cart.stet.

`stet prove` proves the claims, and `stet test` runs the tests. A module's tests are beside it. Those that run a whole command are in src/commands/, with the plain models that `ride` and `cart` are compared against. `stet test --scripts` also runs the scripts in test/, which try the built program, and slow/largest.sh does so at the largest size.
