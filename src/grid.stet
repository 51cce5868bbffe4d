// A value for each pixel of the tile.
import ./tile { Pixels }

// The cells go row by row from the top left.
pub data Grid<T> { side: Pixels, cells: List<T> } where cells.size == side * side

// The steps to the eight pixels around one.
pub const neighbors: [(Int, Int); 8] = [
  (-1, -1),
  (0, -1),
  (1, -1),
  (-1, 0),
  (1, 0),
  (-1, 1),
  (0, 1),
  (1, 1),
]

// The position in `cells` of a pixel of the endless street.
pub fn index_of(side: Pixels, column: Int, row: Int) -> Size {
  claim result < side * side
  claim (result % side - column).floor_mod(side) == 0 and (result / side - row).floor_mod(side) == 0

  row.floor_mod(side) * side + column.floor_mod(side)
}

pub fn Grid.at<T: Copy>(self, column: Int, row: Int) -> T { @cells[index_of(@side, column, row)] }

test "a grid repeats in every direction" {
  grid = Grid<Int> { side: 2, cells: [1, 2, 3, 4] }
  expect grid.at(1, 0) == 2 and grid.at(-1, 0) == 2 and grid.at(2, -1) == 3 and grid.at(5, 5) == 4
}
