# Cobblestones Without Seams

Lays worn stones in rows or fans on a tile that wraps, and saves matching pictures of it for a game. It also prints the bumps along any wheel path, straight from the height picture, and the motion of a cart and its cargo.

Build it with `stet release -o out/cobbles`. All lengths are in millimeters.

    out/cobbles lay out/street
    out/cobbles lay out/square --pattern fans --track-depth 0 --rain 0.4 --moss 70
    out/cobbles lay out/lane --tile 1800 --length 90-150 --width 80-100 --joint 12 --track 300 --track 1400 --seed 7
    out/cobbles lay out/wet --rain 5 --puddle-depth 4
    out/cobbles ride out/street/height.ppm 600,0 600,4800 1500,7000 --radius 250 > out/bumps.csv
    out/cobbles cart out/street/height.ppm 1200,0 1200,4800 --sound out/cart.wav > out/cart.csv

## lay
`lay --help` lists the options. By default the tile is 2400 mm and 1024 pixels square, and carts drive from top to bottom. Look at preview.ppm first.

| File | What it holds |
|-|-|
| color.ppm | The color in sRGB, with no lighting |
| height.ppm | The solid ground, in 16-bit gray. One level is 0.001 mm, so white is 65.535 mm |
| puddle.ppm | The depth of water on the same scale, so it looks dark. Any level above 0 is water, whose surface is height + puddle |
| roughness.ppm | Black for a mirror, white for matte |
| shine.ppm | The negative of roughness |
| preview.ppm | The street in sunlight |

`--puddle-depth` is the deepest that water may be, as a whole number from 0 to 65. By default there's no limit. With heavy rain, a low limit keeps the stones showing in the tracks, but leaves most of the street dry: `--rain 5 --puddle-depth 4` wets 11% of the pixels, where the default street has 20%. The limit applies last, once the rain has come to rest and the puddles have dried by 1.2 mm. A puddle that's too deep sinks just far enough, and stays level, so it may shrink or break into smaller ones. The water that's taken is gone. All the pictures show what's left, so 0 gives the same as `--rain 0`.

`lay` refuses these as wrong command lines, before it makes a folder or changes a file:
- A joint that's wider than the smallest stone. That's the lesser of the low ends of `--length` and `--width`, whether given or the pattern's defaults.
- A street of more than 2000000 stones. For both patterns they're counted as tile × tile ÷ ((middle length + joint) × (middle width + joint)), where a middle is halfway along its range, and nothing is rounded.
- Stones whose middle length is more than 30 times their middle width, or the other way round, in either pattern. The middles are those of the ranges, given or default, with no joint added. Exactly 30 times is allowed.

The default size takes under a second. The largest, 16384 pixels, takes three to four minutes and 4.6 GB of memory on four cores with the default stones and tile. More stones take more: a 100 m tile of fans takes over five minutes and 5.7 GB at that size. Lowering a flood with `--puddle-depth` adds a quarter to a half to the time. At the default size that tile of fans, with its million stones, takes 7 seconds and 1 GB. Two million take up to 35 seconds and 2 GB if they're roughly square, but long, thin ones take far more: two million of 10 by 300 mm took up to two minutes and 14 GB.

## ride
`ride` follows straight lines through X,Y points, measured from the picture's top left corner, over as many tiles as you like. It prints a CSV line for each pixel on the way:

- `distance_mm` is how far the wheel has come.
- `column` and `row` are the pixel, and `ground_mm` is its height in height.ppm.
- `wheel_mm` is the height of the bottom of a rigid wheel, which bridges narrow joints. This is what shakes the cargo.

The wheel feels the ground beyond both ends, as if the path went straight on, so it may be above the highest ground that's printed. A leg runs from one point's pixel to the next one's, and is ignored if those are the same. The first leg is repeated backward and the last one forward, step for step, as far as the wheel reaches. On a path that never leaves its first pixel, the wheel stands on the ground.

`--tire` gives the wheel a width, from 0 (the default) to 1000, and changes only `wheel_mm`. At each step, also past the ends, the wheel feels the highest pixel at most half that width away, middle to middle, along the step's row. It looks along the column instead if the leg crosses more columns than rows. A corner belongs to the leg that arrives there, and a path that never leaves its pixel ignores the tire.

A straight ride over whole tiles loops without a jolt. But a lap that turns a corner just where it starts may end at another height. Start a lap in the middle of a straight, at least a radius from its corners. A straight along a row or a column is best, since the two parts of a slanting one may step through different pixels.

The tile's size is a comment in the picture's header. If an image editor drops it, give `--tile`.

## cart
`cart` drives a four-wheeled cart's middle straight from one X,Y point to another. It reads pictures, points, `--radius` and `--tile` as `ride` does. Its other options are whole numbers too:

| Option | Range | Default |
|-|-|-|
| `--tire` | 0-1000 | 50 |
| `--gauge`, between left and right wheels | 1-10000 | 1200 |
| `--wheelbase`, between axles | 1-10000 | 1800 |
| `--speed`, in mm/s | 1-100000 | 3000 |
| `--every`, in ms | 1-1000 | 10 |

The run lasts the points' distance ÷ speed, rounded up to whole milliseconds. Equal points, or over 600000 ms, are a wrong command line. It prints a CSV line for time 0, each later multiple of `--every`, and the end:

- `time_ms` is the time since the start.
- `front_left_mm`, `front_right_mm`, `rear_left_mm` and `rear_right_mm` are the wheels' heights. Each wheel has the `wheel_mm` lines of a ride between the two points plus its offset from the cart's middle. They're spread evenly over the run's time, and joined by straight lines. Driving down the picture, left is the picture's right.
- `bed_mm` is the four wheels' mean.
- `roll_deg` is atan((left mean − right mean) ÷ gauge), and `pitch_deg` is atan((front mean − rear mean) ÷ wheelbase).
- `hop_mm` is the cargo's height above the bed.
- `knock_mm_s` is the hardest knock since the line before, or 0.

The cargo starts on the bed, with no upward speed. Each millisecond that speed drops by 10 mm/s, and the cargo moves by it. If it's then at or below the bed, it's put on the bed and takes the bed's speed. If it had been above the bed, the speed so gained is a knock.

Over whole tiles the wheels, bed, roll and pitch end as they began. The cargo may end in the air.

`--sound FILE` also saves a mono 16-bit WAV, with 48 samples for each millisecond. It rumbles as the wheels rise and fall, and clacks at each knock, louder for harder ones. All runs share one scale of loudness, so level ground is silent and a slow cart is quiet. Whatever rings past the end wraps to the start, so whole tiles loop without a click. FILE can't be the height picture, and a refused run changes no file.

The longest run with the default cart and street takes under 3 seconds and 200 MB, and its sound is 58 MB. The time grows with the pixels that pass under the tires. On a 4096-pixel picture that run takes 16 seconds, and 250 m on the widest tires takes 35.

## What's proved, checked and tested
For all the rules below, it's only tested that the command line is read rightly, that each option reaches the code that uses it, and that numbers are printed rightly.

Proved:
- No point lies in two stones' outlines, on the tile or across its edges. Each pixel is given to just the stone whose outline holds it. That doming and chipping stay inside the outline is only tested.
- A stone's outline covers the same places on every tile, so the part that leaves one edge is there at the opposite one. The dry ground's height, color and roughness repeat with the tile too, and pixels are evenly spaced over its edges. That nothing jumps at an edge is only tested.
- The lengths that a course is divided into add up to it exactly, and are within the chosen sizes whenever that is possible. Making stones of those lengths is only tested.
- Every height fits the height picture, for all allowed options and seeds.
- The color, height, roughness, shine and puddle pictures that `lay` saves are of one street, and each holds its own map of it, pixel for pixel. That the maps are worked out at the same spots is only tested, as are the files' names, what their headers say, that none is left out, and the preview.
- No depth in the puddle picture is over `--puddle-depth`.
- Lowering the puddles to a limit adds no water to any pixel, and changes no height. It takes no more water than it must to meet the limit and leave puddles that are level and can't drain. It's only tested that `lay` lowers them no further than `--puddle-depth` asks, that the option has no other effect on the ground or the rain, and that the other pictures show the water that's left.
- `lay` takes a lock, then removes all six old pictures, and only then saves new ones. That it locks and clears the right folder, however its path is spelled, so that two runs there can't mix their streets, is only tested.
- Each ground height that `ride` gives is the number in the picture's bytes at that pixel. A path starts on its first point's pixel, visits each of the others, and ends on the last. `--tile` sets the scale whatever the header says. Reading the header, the pixels between the points and their order, how many tiles are crossed, and the distances are only tested.
- The wheel is never below the ground under its axle, or above the highest ground within half a tire of its path, carried on past both ends. That ground is the picture's too. Which pixels lie past the ends, how many the wheel reaches, and which way its tire lies are only tested.
- A cart's run lasts its distance ÷ speed, rounded up exactly. Equal points and runs over 600000 ms are refused, and no other run is refused for its length.
- Each of a cart's wheels starts and ends on the first and last of the heights that were worked out for it. That those are the heights that `ride` gives along that wheel's path is only tested, as are the heights in between, and the bed, roll and pitch.
- The cargo is never below the bed, and never loses more than 10 mm/s of upward speed in a millisecond.
- `--every` doesn't change the motion. For each knock, some line at or after its time has one at least as hard, and no line has a knock that didn't happen. Which times get a line, and that a knock counts toward just the next one, are only tested.
- `cart` saves no sound until its run has been worked out, and then it's that run's. It has 48 samples for each millisecond, and none is beyond ±32000. Putting them in a WAV is only tested.

Checked on every run, which stops before saving anything if the check fails:
- The joint is no wider than the smallest stone, the count of stones is at most 2000000, and neither middle size is over 30 times the other. It's proved that options which pass these checks are within all three limits. That all within the limits pass, and that a refusal leaves the files alone, are only tested.
- No wet pixel has a lower surface beside it, before or after `--puddle-depth` is applied. From that it's proved that every puddle is level, and that water could reach no lower surface without first climbing to the height of its own surface.

Only tested:
- No picture has a seam. Over an edge, the dry ground runs on to within 0.01 mm, and its color and roughness to within a fraction of a level. Rain, damp rims and the preview's light come out the same when the tile's edges are moved, though rain that has two equally low ways down may take the other one.
- The rain comes to rest, collects in the right hollows, and isn't lost on the way.
- Odd mixes of stones can be laid without stopping the program, and joints are at least as wide as asked.
- Stones cover over a twentieth of any street that's accepted, even with the widest joint. Small tiles of fans have the least: `--pattern fans --length 10 --width 10 --joint 10 --tile 106` shows about 9%. Stones of any one size from 10 to 200 mm cover over a tenth of a tile that's eleven stones and joints across.
- A spot on a stone is painted as stone, however large the pixels are, and the same stones have the same mean color and roughness to within 3 levels. Under pixels that are over three stones across, the stones lie a little differently, so those means can be further from a finer picture's.
- The patterns, the tracks, the moss and the wheel's exact height.
- A straight ride has the same wheel heights as that stretch of a longer ride that repeats it, so one over whole tiles ends as high as it began.
- Over whole tiles, a cart's wheels, bed, roll and pitch end as they began.
- Level ground is silent, a default run is clearly audible, faster wheels and harder knocks are louder, and the loudest peaks aren't cut flat. The sound wraps from its end to its start, and is the same whatever `--every` is.
- A seed repeats its street, on one core or many. The compiler also checks that making a street uses no clock, file or outside source of randomness.

The scripts in test/ run the built program, and slow/largest.sh does so at the largest size.
