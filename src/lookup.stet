// Finds the stones near a place without looking at all the others. The tile is divided into square
// cells, and each stone is listed in every cell that its uncut square touches.
import ./stone { Reach, Stone }
import ./tile { Point, step_between, ticks }

// In ticks.
type CellSide = Int where 1 <= it <= ticks

pub type Lookup { cell_side: CellSide, listed: Map<(Int, Int), List<Int>> }

fn Lookup.new(cell_side: CellSide) -> Lookup { Lookup { cell_side, listed: Map() } }

// An empty lookup whose cells are as large as the largest square, so that a stone touches only a
// few.
pub fn Lookup.sized_for(stones: [Stone]) -> Lookup {
  Lookup(2 * (stones.map(stone => stone.reach).max() else 0) + 1)
}

// Whether `number` is listed at this place.
pub spec fn Lookup.lists(self, point: Point, number: Int) -> Bool {
  @listed.get(cell_of(point, @cell_side)) is some(numbers) and numbers.has(number)
}

pub fn Lookup.add(edit self, number: Int, stone: Stone) {
  claim every point: Point {
    if stone.covers(point) { @lists(point, number) }
  }

  claim every point: Point {
    every other: Int {
      if (old self).lists(point, other) { @lists(point, other) }
    }
  }

  for cell in cells_under(stone, @cell_side) { @listed.get_or_insert(cell, []).push(number) }
}

// The numbers of the stones that could cover a place.
pub fn Lookup.at(self, point: Point) -> [Int] {
  claim every number: Int { result.has(number) == @lists(point, number) }

  if @listed.get(cell_of(point, @cell_side)) is some(numbers) { numbers } else { [] }
}

// The numbers of the stones that could touch this one, in order.
pub fn Lookup.around(self, stone: Stone) -> List<Int> {
  claim every point: Point {
    every number: Int {
      if stone.covers(point) and @lists(point, number) { result.has(number) }
    }
  }

  var found = List<Int>()
  cells = cells_under(stone, @cell_side)
  for done, cell in cells {
    invariant every earlier in cells[..done] {
      if @listed.get(earlier) is some(numbers) {
        every number in numbers { found.has(number) }
      }
    }

    if @listed.get(cell) is some(numbers) { found.extend(numbers) }
  }

  found.sort()
  found.dedup()
  found
}

fn cell_of(point: Point, cell_side: CellSide) -> (Int, Int) {
  (line_of(point.x, cell_side), line_of(point.y, cell_side))
}

// The column or row of cells that a coordinate is in, on any tile.
fn line_of(coordinate: Int, cell_side: CellSide) -> Int { coordinate.floor_mod(ticks) / cell_side }

fn cells_under(stone: Stone, cell_side: CellSide) -> List<(Int, Int)> {
  claim every point: Point {
    if stone.covers(point) { result.has(cell_of(point, cell_side)) }
  }

  columns = lines_under(stone.center.x, stone.reach, cell_side)
  rows = lines_under(stone.center.y, stone.reach, cell_side)
  rows.flat_map(row => columns.map(column => (column, row)))
}

fn lines_under(center: i32, reach: Reach, cell_side: CellSide) -> List<Int> {
  claim every at: i32 {
    if step_between(center, at).abs() <= reach { result.has(line_of(at, cell_side)) }
  }

  (low, high) = ((Int(center) - reach).floor_mod(ticks), (Int(center) + reach).floor_mod(ticks))
  if low <= high { return lines_between(low, high, cell_side) }

  // The square lies over the tile's edge.
  lines_between(low, ticks - 1, cell_side) + lines_between(0, high, cell_side)
}

fn lines_between(low: Int, high: Int, cell_side: CellSide) -> List<Int> {
  require 0 <= low <= high < ticks

  claim every at in low..=high { result.has(at / cell_side) }

  first = low / cell_side
  lines = List.filled_by(high / cell_side - first + 1, i => first + i)
  prove every at in low..=high { lines[at / cell_side - first] == at / cell_side }
  lines
}
