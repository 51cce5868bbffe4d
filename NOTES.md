# Notes

## Open questions
- **Where does water drain to, on a tile with no edge?** Nowhere but downhill: the street has no gutter, so the rain stays on it until it dries. "Can't drain" is taken to mean that water could reach no lower place without first climbing.
- **Roughness or shine?** The spec names both. They are each other's negative, and both are written.
- **Does the height picture include the water?** No. A wheel rolls on the bottom of a puddle, so the height picture is the solid ground, and the puddle picture is the depth of water above it.

## Rules that must always hold
1. Stones never overlap, even across the tile's edge.
2. A stone that leaves an edge continues on the opposite edge as the same stone, and no picture shows a seam.
3. Every puddle is level.
4. Water lies only where it can't drain.
5. A wheel path uses exactly the heights stored in the height picture.
6. The pictures match: a pixel is the same spot of the same street in all of them.
7. The same options and seed always give the same street.
