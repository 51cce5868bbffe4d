# Notes

## Rules that must always hold
1. Stones never overlap, even across the tile's edge.
2. A stone that leaves an edge continues on the opposite edge as the same stone, and no picture shows a seam.
3. Stones cover over a twentieth of every street that `lay` accepts.
4. The pictures match: a pixel is the same spot of the same street in all of them. A spot that's on a stone is painted as stone, however large the pixels are.
5. Every puddle is level, and lies only where water can't drain.
6. No water is deeper than `--puddle-depth`, which never adds water to a pixel and never changes the height picture.
7. A wheel path uses exactly the heights stored in the height picture, and a cart's wheels agree with `ride`.
8. The wheel is never above the highest ground that it feels.
9. A straight ride gives the same wheel heights as that stretch does in the middle of a longer ride that repeats it. So over whole tiles, a straight ride ends at the height at which it began, and so do a cart's wheels, bed, roll and pitch.
10. The cargo is never below the bed, and never loses more than 10 mm/s of upward speed in a millisecond.
11. `--every` never changes the motion or the sound, or hides the hardest knock.
12. All runs share one scale of loudness, on which level ground is silent and nothing clips.
13. The same options and seed always give the same street, and the same run gives the same sound, byte for byte.
14. A refused `lay` or `cart` makes no folder, and changes no file.

## Other rules
### Stones and ground
- Stone sizes are those before fitting and chipping, which change them a little. If no mix of the chosen sizes closes a course, its stones are all stretched or squeezed alike.
- The tile is at least five times the largest stone and its joint, and no stone is under 10 mm.
- A whole number of fans spans the tile, each about eleven stones wide. Their courses thin toward the ends, down to half the chosen width less half a joint, and the stones there are shorter too.
- `--joint` is the narrowest gap. A splinter that fitting leaves too thin to carve becomes sand.
- A stone's outermost millimeter shades into the sand, at any size of pixel.
- A pixel shows just the spot at its middle, so large ones can all fall between the stones. Markings and bumps that are smaller than a pixel fade out.
- Without `--track`, tracks lie at a quarter and three quarters of the tile. `--track-depth` is at most 30 mm, to fit the height picture, and a rut's depth varies by up to a third along its length.
- Moss is part of the ground, and water isn't. So moss is in the height picture and holds back water, and a wheel rides on top of moss but on the bottom of a puddle. Its cushion is at most a twentieth of the smallest stone's size thick, so that it doesn't bury the stones.

### Water
- The street has no gutter, and water runs only downhill, to any of the eight pixels around it. It "can't drain" where it could reach no lower place without first climbing. Water above 65.535 mm runs off.
- `--puddle-depth` leaves each pixel the most water that rules 5 and 6 allow. So a hollow that's cut off as a puddle sinks stays full to its rim, unless that's too deep as well. It doesn't dry again.

### Wheels
- A waypoint stands for the pixel that it's in, and distances are measured between those pixels' middles.
- The wheel feels only the pixels under its tire, including those that are exactly a radius away. At the start, the tire lies across the first leg that leaves its pixel.
- A cart's heights are rounded to 0.001 mm before further use, and its wheels' offsets to millimeters before they're added to the points. Halves round away from zero.
- A clack starts at its knock's time, so one at the run's end is heard at the start.

### Files and failures
- `lay` replaces its own six pictures in the folder and nothing else, and one that's a symbolic link becomes a plain file. If it fails while saving, some are missing, but those that remain are of one street. Runs that save in one folder at once take turns, however they spell its path, and the last one's street stays.
- `cart` saves its sound whole or not at all, before it prints anything, and makes no folder for it. It replaces any file that `--sound` names, except that naming the height picture is a wrong command line.
- A comment in a picture's header ends at the first carriage return or line feed. Exactly one white space byte follows the 65535, so a carriage return and a line feed there are one too many.
- The exit code is 2 for a wrong command line, and 1 for a file that can't be read, understood or saved. Stones that are too thin are named as the fault only if the command line has no other.
