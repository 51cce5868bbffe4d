// The hollows of a landscape that wraps, and how they join as water rises in them.
import graph { UnionFind }
import ./grid { Grid, index_of, neighbors }

// Where two basins meet. Water that spills into `basins[i]` runs down to the pit `pits[i]`.
pub data Saddle { basins: [u32; 2], pits: [u32; 2] }

// Either a pit, which has no lower pixel beside it, or two smaller basins that meet at a saddle.
pub data Basin {
  saddle: Saddle? = none,
  capacity: Int = 0,  // the water that it holds before it spills, or 0 for the whole tile
}

pub data Basins {
  all: List<Basin>,         // each comes after its parts, so the last is the whole tile
  pit_of: List<u32>,        // for each pixel, the basin at the end of its way downhill
  lowest_first: List<u32>,  // the pixels in order of height
}

// Some pixels, for working out how much water would cover them.
pub data Floor { area: Int = 0, total_height: Int = 0 }

pub fn Floor.add(edit self, height: u16) {
  @area += 1
  @total_height += height
}

pub fn Floor.volume_at(self, level: u16) -> Int { @area * level - @total_height }

const unvisited = u32.max_value()

// Raises an imagined flood a pixel at a time, and notes where its pools start and meet.
pub fn find(heights: Grid<u16>) -> Basins {
  lowest_first = sort_by_height(heights.cells)
  var pit_of = List.filled(heights.cells.size, unvisited), flood = Flood {}
  for pixel in lowest_first {
    height = heights.cells[pixel]
    (column, row) = (Int(pixel) % heights.side, Int(pixel) / heights.side)
    var around: [Size; 8] = [0; 8], lowest: Size? = none
    for i, step in neighbors {
      around[i] = index_of(heights.side, column + step.0, row + step.1)
    }

    for other in around {
      if pit_of[other] == unvisited { continue }
      if lowest is some(best) and heights.cells[best] <= heights.cells[other] { continue }
      lowest = other
    }

    pit = if lowest is some(best) { pit_of[best] } else { flood.add(Basin {}, Floor {}) }
    pit_of[pixel] = pit
    flood.cover(pit, height)
    for other in around {
      if pit_of[other] != unvisited and pit_of[other] != pit {
        flood.join(pit, pit_of[other], height)
      }
    }
  }

  Basins { all: take flood.basins, pit_of, lowest_first }
}

// A counting sort.
fn sort_by_height(heights: [u16]) -> List<u32> {
  var next = List.filled(65_537, 0)
  for height in heights { next[Int(height) + 1] += 1 }
  for height in 1..next.size { next[height] += next[height - 1] }
  var sorted = List.filled(heights.size, u32(0))
  for pixel, height in heights {
    sorted[next[height]] = u32(pixel)
    next[height] += 1
  }

  sorted
}

type Flood {
  basins: List<Basin> = [],
  floors: List<Floor> = [],  // the pixels that are covered so far, by basin
  joined: UnionFind = UnionFind.new(),  // of pits
  outermost: List<u32> = [],  // for the root of each set of pits, the basin that holds them all
}

fn Flood.add(edit self, basin: Basin, floor: Floor) -> u32 {
  number = u32(@basins.size)
  @basins.push(basin)
  @floors.push(floor)
  @outermost.push(number)
  number
}

fn Flood.basin_around(edit self, pit: u32) -> u32 {
  root = @joined.find(pit)
  @outermost[root]
}

fn Flood.cover(edit self, pit: u32, height: u16) {
  basin = @basin_around(pit)
  @floors[basin].add(height)
}

// Notes that the flood has reached a saddle between two pits.
fn Flood.join(edit self, pit: u32, other_pit: u32, height: u16) {
  basins = [@basin_around(pit), @basin_around(other_pit)]
  if not @joined.union(pit, other_pit) { return }

  var floor = Floor {}
  for basin in basins {
    @basins[basin].capacity = @floors[basin].volume_at(height)
    floor.area += @floors[basin].area
    floor.total_height += @floors[basin].total_height
  }

  whole = @add(Basin { saddle: Saddle { basins, pits: [pit, other_pit] } }, floor)
  root = @joined.find(pit)
  @outermost[root] = whole
}
