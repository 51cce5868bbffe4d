// Takes water out of the puddles that are too deep. water.stet checks the answer.
part of water

// The most water that can stay at rest, if none may be deeper than `limit`. All are in micrometers.
//
// Cutting each depth to the limit leaves dents in the puddles, so the water around each dent sinks
// to its level, and so on outward. Ground that comes up dry holds back the water behind it.
fn lower(heights: Grid<u16>, take depths: Grid<u16>, limit: u16) -> Grid<u16> {
  require depths.side == heights.side

  claim fits(result, old depths, limit) and keeps_the_most(result, old depths, limit, heights)

  // For each level, the pixels that have sunk to it, and whose neighbors have yet to follow.
  var sunk = List.filled(curb + 1, List<u32>())
  for pixel, height in heights.cells {
    invariant is_within(depths, old depths) and every i in 0..pixel { depths.cells[i] <= limit }

    if depths.cells[pixel] > limit {
      depths.cells[pixel] = limit
      sunk[height + limit].push(u32(pixel))
    }
  }

  // The lowest go first, so no pixel has to follow a neighbor twice.
  for level in 0..=curb {
    var waiting = replace(edit sunk[level], [])
    while waiting.pop() is some(pixel) {
      if heights.cells[pixel] + depths.cells[pixel] != level { continue }  // It has sunk further.

      (column, row) = (Int(pixel) % heights.side, Int(pixel) / heights.side)
      for step in neighbors {
        invariant fits(depths, old depths, limit)
        invariant keeps_the_most(depths, old depths, limit, heights)
        invariant heights.cells[pixel] + depths.cells[pixel] <= level

        other = index_of(heights.side, column + step.0, row + step.1)
        height = heights.cells[other]
        depth = u16(max(level - height, 0))
        if depths.cells[other] <= depth { continue }

        // Any more water than this would run off onto `pixel`.
        prove every rival: Grid<u16> {
          if fits(rival, old depths, limit) and is_at_rest(heights, rival) {
            rival.cells[other] <= depth
          }
        } by {
          no_higher_than_neighbor(heights, rival, pixel, step)
        }

        depths.cells[other] = depth
        if height > level { sunk[height].push(u32(other)) } else { waiting.push(u32(other)) }
      }
    }
  }

  depths
}
