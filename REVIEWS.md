# Reviews

## 2027-01-08, at fa8f2fa
One bug, on stone sizes that few artists would ask for.

### Bug: very long, thin stones vanish, and leave a street of bare sand
- **Input:** `lay street --length 4000 --width 10 --tile 20100`. To count the stone, add `--rain 0 --moss 0`. Sand is then level 242 in roughness.ppm.
- **Right answer:** about 6300 stones, which with their 6 mm joints have room to cover 60% of the street. The options are within every limit. README.md says that stones of any one size show on over a tenth of the street, and NOTES.md that fitting and chipping change their sizes "a little".
- **What it did:** it exited with 0, said nothing, and saved a street without one pixel of stone. That's so with `--pixels 4096` too, so it isn't the pixels missing them. At 4096 pixels, `--length 400` gives 53% stone, and `--seed 2` gives 8%. At the default 1024, `--length 3000 --width 10 --tile 15100` gives 6%.

### For the owner to decide
- **`--puddle-depth` leaves most of the street dry.** README.md says that heavy rain with it gives a street that's "wet all over". `--rain 5 --puddle-depth 4` puts water on 11% of the pixels, and even `--rain 1000` on only 12%. The default street has 20%, and its preview looks wetter. This follows from the ticket's rules and from level puddles, but may not be the look that artists asked for.
- **Thin stones take much memory, far below the limit on their count.** `--tile 100000 --length 5000 --width 10` counts as 125000 stones, and took 50 seconds and 5.6 GB.
- **A picture that's a symbolic link is replaced by a plain file.** If street/height.ppm links to the game's copy, `lay street` removes the link, and the game keeps the old heights with no warning. A picture's permissions are reset too.
- **`--sound` protects only the height picture.** `--sound street/color.ppm` replaces that picture with a WAV.
- **A lap that starts at a corner can jolt by 11 mm.** README.md warns of this. On the default street, `ride street/height.ppm 640,0 640,1000 1640,1000 1640,0 640,0` starts with the wheel at 29.395 and ends at 40.524.
- **One row of pixels to a course can miss all the stones.** `--length 80 --width 10 --joint 10 --tile 990 --pixels 50 --seed 2 --rain 0 --moss 0` gives a roughness picture that's all sand, of a street that's 39% stone.

### Tried, with nothing wrong
- 12500 random streets of up to 64 pixels and 5000 stones, many at the edges of the options' ranges. None panicked or was slow. On a third of them, the saved water was checked to be at rest, and `--puddle-depth` matched a separate model pixel for pixel and left the heights alone.
- `ride` and `cart` against separate models, on 600 random height pictures, with corners, negative points, ties and tires wider than the tile. Every column agreed, and every WAV had the right length.
- The previews of 18 streets, by eye. The sound's loudness and its loop, by their samples, at speeds from 10 to 100000.
- `--puddle-depth` at 0, above the deepest water, and with wrong values.
- Four `lay` runs in one folder at once, 20 times, and `ride` while its picture was being replaced. Streets never mixed, though `ride` may find the picture missing.
- A height picture cut short, piped in or of the wrong kind, and `--sound` naming it through symbolic links, a hard link and `..`.
- A flood, the largest wheel and the longest run at 4096 pixels. The 16384-pixel size wasn't tried.

## 2027-01-08, a second look, at 6b78f0d
Two new bugs. Neither loses data, or matters on the default street. The thin stones' bug above is still there.

### Bug: where a pixel is nearly as large as a stone, the stones are painted as sand
- **Input:** `lay street --pattern fans --tile 100000 --rain 0 --moss 0`. That's README.md's "100 m tile of fans" at the default 1024 pixels, with no water or moss to hide the stone.
- **Right answer:** a street that's mostly the color of stone, as its heights are those of stone. SPEC.md asks for matching pictures, and rule 6 says that a pixel is the same spot in all of them. With `--pixels 16384` this street is 74% stone, its mean color is (114, 109, 103), and its mean roughness is 198.
- **What it did:** it exited with 0, and saved a mean color of (85, 79, 70) and a mean roughness of 238. Bare sand is (81, 75, 65) and 242, so only about a tenth of the stone shows.
- **It isn't the pixels missing the stones.** Lay `--pattern fans --rain 0 --moss 0 --track-depth 0` with `--pixels 25` and with `--pixels 1025`. Pixel i of the first is the same spot as pixel 41 i + 20 of the second. At those spots the mean heights agree, at 43.3 mm, but the mean roughness is 238 against 195, and the mean red is 85 against 117.
- **It comes on by degrees,** so a small copy of a texture doesn't match the large one. Those same fans have a mean red of 116 at 1024 pixels, 113 at 256, 107 at 128 and 97 at 64. At the far end, `--tile 14000 --length 10 --width 10 --joint 0 --pixels 128 --rain 0 --moss 0 --track-depth 0` has sand's roughness on every pixel, though such stones cover 85% of a street. README.md says that they show on over a tenth.

### Bug: `lay` can't save in a folder whose path ends in `/.`
- **Input:** `lay street/.`, or `lay "$PWD/."`. A script gives such a path when it joins a root to a folder that's `.`.
- **Right answer:** the six pictures in that folder, as with `street`, `street/./` and `.`, which all work. `cart street/./height.ppm 0,0 0,100 --sound street/./cart.wav` works too.
- **What it did:** it made the folder, worked out the whole street (9 seconds at 4096 pixels), saved nothing, and exited with 1. The message doesn't name the path: `cobbles: "(an invalid path, such as one with a name that's empty, . or .., or contains a slash)": the path or the operation is invalid`. Any old pictures stay as they were.

### For the owner to decide
- **Thin stones leave bald patches in fans, even on the default tile.** `--pattern fans --length 470 --width 10 --joint 10` has bare sand about half a meter across, and some stones that are 40 mm wide. It's 24% stone, so it meets README.md's tenth. Try it when the thin stones' bug is mended.
- **The largest picture can take more than README.md's 4.4 GB.** The default tile took 4.5 GB, and the 100 m tile of fans took 5.6 GB.
- **`--sound` naming the file that the table goes to loses the table.** `cart … --sound out > out` exits with 0, and leaves only the WAV.
- **A header whose lines end in a bare carriage return is refused** as not a binary PPM, if it has a comment.

### Tried, with nothing else wrong
- Where the rain ends up, against a separate model that fills and spills each pit, on 300 streets of up to 40 pixels with three rainfalls each. 898 runs matched pixel for pixel, and the other two did once the model broke ties another way. More rain never left a pixel with less water. The wet share of four streets hardly changed from 128 to 2048 pixels.
- Stones' sizes and gaps, measured in the saved pictures of 24 layouts. No gap was under `--joint`, except in two fans of 10 by 470 mm stones. There the stones thin to under a pixel, so the measure can't tell a joint from a break in one stone.
- The jump across the tile's edges against those inside it, in five pictures of 48 streets. The share of moss from 1 to 100, and the tracks' places and depths, with widths up to 100000.
- `lay` at 16384 pixels, with the longest straight `ride` and a 48 m `cart` run on it. A ride through 62833 points. The release build saved the same bytes as `stet build`'s, for two streets.
- About 45 ways to name the folder, with links, `..`, odd characters and bytes that aren't UTF-8. Odd numbers in options, headers as other programs might write them, and a full or closed standard output.
- Interrupting and killing `lay` while it saved. The pictures that remained were whole and of one street, and later runs cleared the hidden files that it left.
