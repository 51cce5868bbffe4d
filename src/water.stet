// Ground with puddles on it. Each way to make one checks that its water is at rest, and the rules
// about puddles are proved from that.
part shallows, proofs/shallows

import ./grid { Grid, index_of, neighbors }
import ./rain { curb }

// Both are in micrometers.
pub type Terrain { pub readonly heights: Grid<u16>, pub readonly depths: Grid<u16> }
  claim is_at_rest(@heights, @depths)

pub fn Terrain.after_rain(take heights: Grid<u16>, rainfall: Size, drying: u16 = 0) -> Terrain {
  claim result.heights == old heights

  depths = rain.fall(heights, rainfall, drying)
  if not is_at_rest(heights, depths) { panic("the rain has come to rest") }
  Terrain { heights, depths }
}

// Takes away as little water as will leave none deeper than `limit`.
pub fn Terrain.no_deeper_than(take self, limit: u16) -> Terrain {
  claim result.heights == old @heights
  claim fits(result.depths, old @depths, limit)
  claim keeps_the_most(result.depths, old @depths, limit, old @heights)

  Terrain { heights, depths } = take self
  left = lower(heights, depths, limit)
  if not is_at_rest(heights, left) { panic("the water that's left is at rest") }
  Terrain { heights, depths: left }
}

// No pixel has more water in `depths` than in `most`.
pub spec fn is_within(depths: Grid<u16>, most: Grid<u16>) -> Bool {
  depths.side == most.side and every i, depth in depths.cells { depth <= most.cells[i] }
}

// No water has been added, and none is over the limit.
pub spec fn fits(depths: Grid<u16>, before: Grid<u16>, limit: u16) -> Bool {
  is_within(depths, before) and every depth in depths.cells { depth <= limit }
}

// No water that fits and is at rest could be deeper than `depths` on any pixel.
pub spec fn keeps_the_most(
  depths: Grid<u16>,
  before: Grid<u16>,
  limit: u16,
  heights: Grid<u16>,
) -> Bool {
  every rival: Grid<u16> {
    if fits(rival, before, limit) and is_at_rest(heights, rival) { is_within(rival, depths) }
  }
}

// No wet pixel has a lower surface beside it, whether that's of water or of ground.
fn is_at_rest(heights: Grid<u16>, depths: Grid<u16>) -> Bool {
  heights.side == depths.side and every row in 0..heights.side {
    every column in 0..heights.side { stays(heights, depths, column, row) }
  }
}

fn stays(heights: Grid<u16>, depths: Grid<u16>, column: Int, row: Int) -> Bool {
  level = Int(heights.at(column, row)) + depths.at(column, row)
  depths.at(column, row) == 0 or every y in row - 1..=row + 1 {
    every x in column - 1..=column + 1 { Int(heights.at(x, y)) + depths.at(x, y) >= level }
  }
}

// A pixel of the endless street.
pub data Place { column: i32, row: i32 }

pub spec fn Terrain.ground(self, place: Place) -> Int { @heights.at(place.column, place.row) }
pub spec fn Terrain.depth(self, place: Place) -> Int { @depths.at(place.column, place.row) }
pub spec fn Terrain.surface(self, place: Place) -> Int { @ground(place) + @depth(place) }

// Each step is to one of the eight pixels around, and may be onto another tile.
pub spec fn is_walk(path: [Place]) -> Bool {
  path.size > 0 and every i in 1..path.size { are_neighbors(path[i - 1], path[i]) }
}

pub spec fn are_neighbors(a: Place, b: Place) -> Bool {
  -1 <= a.column - b.column <= 1 and -1 <= a.row - b.row <= 1
}

// Wherever you can wade without leaving the water, its surface is at the same height.
pub proof fn puddles_are_level(terrain: Terrain, path: [Place]) {
  require is_walk(path) and every place in path { terrain.depth(place) > 0 }

  claim terrain.surface(path[path.size - 1]) == terrain.surface(path[0])

  if path.size > 1 {
    puddles_are_level(terrain, path[..path.size - 1])
    nothing_lower_beside(terrain, path[path.size - 2], path[path.size - 1])
    nothing_lower_beside(terrain, path[path.size - 1], path[path.size - 2])
  }
}

// Any way that water could take from a puddle, without climbing to its surface's height, ends at a
// place that's already filled to that height.
pub proof fn puddles_cannot_drain(terrain: Terrain, path: [Place]) {
  require is_walk(path)
  require every place in path { terrain.ground(place) < terrain.surface(path[0]) }

  claim terrain.surface(path[path.size - 1]) == terrain.surface(path[0])

  if path.size > 1 {
    puddles_cannot_drain(terrain, path[..path.size - 1])
    nothing_lower_beside(terrain, path[path.size - 2], path[path.size - 1])
    nothing_lower_beside(terrain, path[path.size - 1], path[path.size - 2])
  }
}

proof fn nothing_lower_beside(terrain: Terrain, wet: Place, other: Place) {
  require are_neighbors(wet, other) and terrain.depth(wet) > 0

  claim terrain.surface(other) >= terrain.surface(wet)

  side = terrain.heights.side
  (column, row) = (Int(wet.column).floor_mod(side), Int(wet.row).floor_mod(side))
  (x, y) = (column + other.column - wet.column, row + other.row - wet.row)
  prove stays(terrain.heights, terrain.depths, column, row)
  prove index_of(side, column, row) == index_of(side, wet.column, wet.row)
  prove x.floor_mod(side) == Int(other.column).floor_mod(side)
  prove y.floor_mod(side) == Int(other.row).floor_mod(side)
  prove index_of(side, x, y) == index_of(side, other.column, other.row)

  // The check looked at the same two pixels on the first tile.
  prove Int(terrain.heights.at(x, y)) + terrain.depths.at(x, y) >= terrain.surface(wet)
}
