// Takes water out of the puddles that are too deep. water.stet checks the answer.
import ./grid { Grid, index_of, neighbors }
import ./rain { curb }

// The most water that can stay at rest, if none may be deeper than `limit`. All are in micrometers.
//
// Cutting each depth to the limit leaves dents in the puddles, so the water around each dent sinks
// to its level, and so on outward. Ground that comes up dry holds back the water behind it.
pub fn lower(heights: Grid<u16>, take depths: Grid<u16>, limit: u16) -> Grid<u16> {
  // For each level, the pixels that have sunk to it, and whose neighbors have yet to follow.
  var sunk = List.filled(curb + 1, List<u32>())
  for pixel, height in heights.cells {
    if depths.cells[pixel] > limit {
      depths.cells[pixel] = limit
      sunk[height + limit].push(u32(pixel))
    }
  }

  // The lowest go first, so no pixel has to follow a neighbor twice.
  for level in 0..=curb {
    var waiting = replace(edit sunk[level], [])
    while waiting.pop() is some(pixel) {
      if heights.cells[pixel] + depths.cells[pixel] != level { continue }  // It has sunk further.

      (column, row) = (Int(pixel) % heights.side, Int(pixel) / heights.side)
      for step in neighbors {
        other = index_of(heights.side, column + step.0, row + step.1)
        height = heights.cells[other]
        depth = u16(max(level - height, 0))
        if depths.cells[other] <= depth { continue }

        depths.cells[other] = depth
        if height > level { sunk[height].push(u32(other)) } else { waiting.push(u32(other)) }
      }
    }
  }

  depths
}
