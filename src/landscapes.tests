// Ground that a test of water can describe by a single row.
import ./grid { Grid }

// A landscape whose rows are all the same.
pub fn ridges(row: [u16]) -> Grid<u16> {
  Grid { side: row.size, cells: List.filled_by(row.size * row.size, i => row[i % row.size]) }
}

pub fn first_row(grid: Grid<u16>) -> List<u16> { copy grid.cells[..grid.side] }
