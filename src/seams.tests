// For testing that a pass over the pixels leaves no seam. If its answer just moves along with the
// street, it treats the tile's edges like any other place.
import ./grid { Grid }

// The same endless street, with the tile's corner at another pixel.
pub fn moved<T: Copy>(grid: Grid<T>, column: Int, row: Int) -> Grid<T> {
  side = grid.side
  Grid { side, cells: List.filled_by(side * side, i => grid.at(column + i % side, row + i / side)) }
}
