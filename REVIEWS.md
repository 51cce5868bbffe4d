# Reviews

## 2027-01-08, at fa8f2fa
One bug, on stone sizes that few artists would ask for.

### Bug: very long, thin stones vanish, and leave a street of bare sand
- **Input:** `lay street --length 4000 --width 10 --tile 20100`. To count the stone, add `--rain 0 --moss 0`. Sand is then level 242 in roughness.ppm.
- **Right answer:** about 6300 stones, which with their 6 mm joints have room to cover 60% of the street. The options are within every limit. README.md says that stones of any one size show on over a tenth of the street, and NOTES.md that fitting and chipping change their sizes "a little".
- **What it did:** it exited with 0, said nothing, and saved a street without one pixel of stone. That's so with `--pixels 4096` too, so it isn't the pixels missing them. At 4096 pixels, `--length 400` gives 53% stone, and `--seed 2` gives 8%. At the default 1024, `--length 3000 --width 10 --tile 15100` gives 6%.

### For the owner to decide
- **`--puddle-depth` leaves most of the street dry.** README.md says that heavy rain with it gives a street that's "wet all over". `--rain 5 --puddle-depth 4` puts water on 11% of the pixels, and even `--rain 1000` on only 12%. The default street has 20%, and its preview looks wetter. This follows from the ticket's rules and from level puddles, but may not be the look that artists asked for.
- **Thin stones take much memory, far below the limit on their count.** `--tile 100000 --length 5000 --width 10` counts as 125000 stones, and took 50 seconds and 5.6 GB.
- **A picture that's a symbolic link is replaced by a plain file.** If street/height.ppm links to the game's copy, `lay street` removes the link, and the game keeps the old heights with no warning. A picture's permissions are reset too.
- **`--sound` protects only the height picture.** `--sound street/color.ppm` replaces that picture with a WAV.
- **A lap that starts at a corner can jolt by 11 mm.** README.md warns of this. On the default street, `ride street/height.ppm 640,0 640,1000 1640,1000 1640,0 640,0` starts with the wheel at 29.395 and ends at 40.524.
- **One row of pixels to a course can miss all the stones.** `--length 80 --width 10 --joint 10 --tile 990 --pixels 50 --seed 2 --rain 0 --moss 0` gives a roughness picture that's all sand, of a street that's 39% stone.

### Tried, with nothing wrong
- 12500 random streets of up to 64 pixels and 5000 stones, many at the edges of the options' ranges. None panicked or was slow. On a third of them, the saved water was checked to be at rest, and `--puddle-depth` matched a separate model pixel for pixel and left the heights alone.
- `ride` and `cart` against separate models, on 600 random height pictures, with corners, negative points, ties and tires wider than the tile. Every column agreed, and every WAV had the right length.
- The previews of 18 streets, by eye. The sound's loudness and its loop, by their samples, at speeds from 10 to 100000.
- `--puddle-depth` at 0, above the deepest water, and with wrong values.
- Four `lay` runs in one folder at once, 20 times, and `ride` while its picture was being replaced. Streets never mixed, though `ride` may find the picture missing.
- A height picture cut short, piped in or of the wrong kind, and `--sound` naming it through symbolic links, a hard link and `..`.
- A flood, the largest wheel and the longest run at 4096 pixels. The 16384-pixel size wasn't tried.
