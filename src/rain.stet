// Works out where rain ends up. It runs downhill, fills the pit that it finds, and spills from
// there into the next. water.stet checks the answer.
import ./basins { Basin, Basins, Floor, Saddle }
import ./grid { Grid }

// Water above the height picture's white runs off over the curb.
pub const curb = 65_535

// The depth of water on each pixel, after `rainfall` has fallen on each, and every pool's surface
// has then sunk by `drying`. All are in micrometers.
pub fn fall(heights: Grid<u16>, rainfall: Size, drying: u16 = 0) -> Grid<u16> {
  found = basins.find(heights)
  pools = share_out(found, rainfall)

  // A pool spreads over its pixels from the lowest up, for as long as its water reaches them.
  var floors = List.filled(found.all.size, Floor {})
  for pixel in found.lowest_first {
    pool = pools[found.pit_of[pixel]] else panic("every pit is in a pool")
    edit floor = floors[pool.basin]
    if floor.volume_at(heights.cells[pixel]) <= pool.water { floor.add(heights.cells[pixel]) }
  }

  var depths = List<u16>()
  for pixel, height in heights.cells {
    pool = pools[found.pit_of[pixel]] else panic("every pit is in a pool")
    floor = floors[pool.basin]
    level = min((pool.water + floor.total_height) / floor.area - drying, curb)
    depths.push(u16(max(level - height, 0)))
  }

  Grid { side: heights.side, cells: depths }
}

// A basin that holds a single body of water.
data Pool { basin: u32, water: Int }

// Works from the whole tile down to the pits, and returns the pool that each basin is part of. A
// basin whose water doesn't cover its saddle is part of none.
fn share_out(found: Basins, rainfall: Size) -> List<Pool?> {
  var stock = Stock(found.all), catchments = List.filled(found.all.size, 0)
  for pit in found.pit_of { catchments[pit] += 1 }
  for pit, area in catchments {
    if area > 0 { stock.pour(u32(pit), area * rainfall) }
  }

  var pools = List<Pool?>()
  pools.grow_to(found.all.size, none)
  for number, basin in reverse found.all {
    if pools[number] is none {
      water = stock.water_in(u32(number))
      if basin.saddle is some(saddle)
          and water < saddle.basins.sum(part => found.all[part].capacity) {
        spill(saddle, found.all, edit stock)
        continue
      }

      pools[number] = Pool { basin: u32(number), water }
    }

    if basin.saddle is some(saddle) {
      for part in saddle.basins { pools[part] = pools[number] }
    }
  }

  pools
}

// If one side of a saddle has more water than it can hold, moves the rest to the other.
fn spill(saddle: Saddle, all: [Basin], edit stock: Stock) {
  for side, basin in saddle.basins {
    excess = stock.water_in(basin) - all[basin].capacity
    if excess > 0 {
      stock.pour(saddle.pits[side], -excess)
      stock.pour(saddle.pits[1 - side], excess)
    }
  }
}

// The water that has run to each pit. The pits are lined up so that each basin's are side by side,
// and `sums` is a Fenwick tree over that line, so any basin's total takes only a few steps.
type Stock { first: List<u32>, counts: List<u32>, sums: List<Int> }

fn Stock.new(all: [Basin]) -> Stock {
  var counts = List.filled(all.size, u32(1)), first = List.filled(all.size, u32(0))
  for number, basin in all {
    if basin.saddle is some(saddle) {
      counts[number] = counts[saddle.basins[0]] + counts[saddle.basins[1]]
    }
  }

  for number, basin in reverse all {
    if basin.saddle is some(saddle) {
      first[saddle.basins[0]] = first[number]
      first[saddle.basins[1]] = first[number] + counts[saddle.basins[0]]
    }
  }

  Stock { sums: List.filled(Int(counts[all.size - 1]) + 1, 0), first, counts }
}

fn Stock.pour(edit self, pit: u32, water: Int) {
  var at = Int(@first[pit]) + 1
  while at < @sums.size {
    @sums[at] += water
    at += at & -at
  }
}

fn Stock.water_in(self, basin: u32) -> Int {
  @water_before(@first[basin] + @counts[basin]) - @water_before(@first[basin])
}

fn Stock.water_before(self, end: Int) -> Int {
  var total = 0, at = end
  while at > 0 {
    total += @sums[at]
    at -= at & -at
  }

  total
}
