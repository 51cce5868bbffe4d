// Helpers for testing that the tile's edges leave no seam.
import ./grid { Grid }
import ./tile { Point, ticks }

// Pairs of places on opposite edges, which are one tick apart once the tile repeats. There are
// `count` pairs on the left and right edges, and as many on the top and bottom.
pub fn across_edges(count: Int) -> List<(Point, Point)> {
  var pairs = List<(Point, Point)>()
  for step in 0..count {
    along = i32(step * ticks / count)
    pairs.push((Point { x: 0, y: along }, Point { x: ticks - 1, y: along }))
    pairs.push((Point { x: along, y: 0 }, Point { x: along, y: ticks - 1 }))
  }

  pairs
}

// The same endless street, with the tile's corner at another pixel. If the answer of a pass over
// the pixels just moves along with the street, it treats the tile's edges like any other place.
pub fn moved<T: Copy>(grid: Grid<T>, column: Int, row: Int) -> Grid<T> {
  side = grid.side
  Grid { side, cells: List.filled_by(side * side, i => grid.at(column + i % side, row + i / side)) }
}
