# Notes

## Open questions
- Should the courses wander alike at every size of pixel? Today their wander fades once a pixel is over three stones across, so the stones lie a little differently than in a finer picture. A small picture's mean color and roughness can then miss a large one's by more than the 3 levels that were asked for. With `--length 12 --width 12 --joint 0 --rain 0 --moss 0 --track-depth 0`, 25 pixels are 7 levels from the same spots of 1025. Keeping the wander mends that, but changes the height and puddle pictures of such streets, which had to stay byte for byte. So it still fades, and the paint matches the heights.

## Rules that must always hold
1. Stones never overlap, even across the tile's edge.
2. A stone that leaves an edge continues on the opposite edge as the same stone, and no picture shows a seam.
3. Every puddle is level.
4. Water lies only where it can't drain.
5. A wheel path uses exactly the heights stored in the height picture.
6. The pictures match: a pixel is the same spot of the same street in all of them.
7. The same options and seed always give the same street.
8. A straight ride gives the same wheel heights as that stretch does in the middle of a longer ride that repeats it. So a straight ride over whole tiles ends at the height at which it began.
9. The wheel is never above the highest ground that it feels.
10. A refused `lay` or `cart` makes no folder, and changes no file.
11. The cart's wheels agree with `ride`, so over whole tiles the wheels, bed, roll and pitch end as they began.
12. The cargo is never below the bed, and never loses more than 10 mm/s of upward speed in a millisecond.
13. `--every` never changes the motion or the sound, or hides the hardest knock.
14. All runs share one scale of loudness, on which level ground is silent and nothing clips. The same run gives the same sound, byte for byte.
15. No water is deeper than `--puddle-depth`.
16. `--puddle-depth` never adds water to a pixel, and never changes the height picture.
17. A spot that's on a stone is painted as stone, however large the pixels are.
18. Stones cover over a twentieth of every street that `lay` accepts.

## Other rules
- Stone sizes are those before fitting and chipping, which change them a little. If no mix of the chosen sizes closes a course, its stones are all stretched or squeezed alike.
- The tile is at least five times the largest stone and its joint, and no stone is under 10 mm.
- Long, thin stones count as one each toward the limit of 2000000, whatever memory they take.
- Stones that are too thin are refused for that only if the command line has no other fault.
- A whole number of fans spans the tile, each about eleven stones wide. Their courses thin toward the ends, down to half the chosen width less half a joint, and the stones there are shorter too.
- `--joint` is the narrowest gap. A splinter that fitting leaves too thin to carve becomes sand.
- A stone's outermost millimeter shades into the sand, at any size of pixel. A pixel shows just the spot at its middle, so large ones can all fall between the stones.
- Markings and bumps that are smaller than a pixel fade out.
- Without `--track`, tracks lie at a quarter and three quarters of the tile. `--track-depth` is at most 30 mm, to fit the height picture, and a rut's depth varies by up to a third along its length.
- Both roughness and shine are saved, and each is the other's negative.
- The height picture is the solid ground without the water, so a wheel rolls on the bottom of a puddle.
- Moss is part of the ground: it's in the height picture, it holds back water, and a wheel rides on it. Its cushion is at most a twentieth of the smallest stone's size thick, so that it doesn't bury the stones.
- The street has no gutter, and water runs only downhill. It "can't drain" where it could reach no lower place without first climbing.
- Water flows to any of the eight pixels around it. After the rain, each puddle dries by 1.2 mm, so shallower ones vanish. Water above 65.535 mm runs off.
- `--puddle-depth` applies after the drying, and leaves each pixel the most water that rules 3, 4, 15 and 16 allow. So a puddle that's too deep sinks as a whole, and a hollow that's cut off as it sinks stays full to its rim, unless that's too deep as well. It doesn't dry again.
- A comment in a picture's header ends at the first carriage return or line feed. Exactly one white space byte follows the 65535, so a carriage return and a line feed there are one too many.
- A waypoint stands for the pixel that it's in, and distances are measured between those pixels' middles. The wheel feels only the pixels under its tire along its path, carried on past both ends. It feels one that's exactly a radius away.
- A tire feels the highest pixel at most half its width away along the step's row, or along its column if the leg crosses more columns than rows. A corner belongs to the leg that arrives there, and the start to the first leg that leaves its pixel. A path that never leaves its pixel ignores the tire.
- A cart's heights are rounded to 0.001 mm before further use, and its wheels' offsets to millimeters before they're added to the points. Halves round away from zero.
- `lay` replaces its own six pictures in the folder and nothing else. If it fails while saving, some are missing, but those that remain are of one street. Runs that save in one folder at once take turns, however they spell its path, and the last one's street stays.
- A picture that's a symbolic link is replaced by a plain file.
- `cart` saves its sound whole or not at all, before it prints anything, and makes no folder for it. A clack starts at its knock's time, so one at the run's end is heard at the start.
- A `--sound` that names the height picture is a wrong command line. Any other file that it names is replaced.
- The exit code is 2 for a wrong command line, and 1 for a file that can't be read, understood or saved.
