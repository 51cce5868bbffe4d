// Why the water that follows a neighbor down could not have stayed.
part of water

proof fn no_higher_than_neighbor(
  heights: Grid<u16>,
  depths: Grid<u16>,
  pixel: Size,
  step: (Int, Int),
) {
  require is_at_rest(heights, depths), pixel < heights.cells.size
  require -1 <= step.0 <= 1, -1 <= step.1 <= 1

  spec side = heights.side
  spec other = index_of(side, pixel % side + step.0, pixel / side + step.1)
  claim depths.cells[other] == 0
    or heights.cells[other] + depths.cells[other] <= heights.cells[pixel] + depths.cells[pixel]

  (column, row) = (pixel % side, pixel / side)
  prove index_of(side, column, row) == pixel
  if depths.cells[other] > 0 {
    nothing_lower_beside(
      Terrain { heights, depths },
      Place { column: i32(column + step.0), row: i32(row + step.1) },
      Place { column: i32(column), row: i32(row) },
    )
  }
}
