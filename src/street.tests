import ./design { Span }

// How much the pixels differ between each column and the next, and then each row and the next.
fn steps(grid: Grid<u16>) -> (List<Int>, List<Int>) {
  var across = List.filled(grid.side, 0), down = List.filled(grid.side, 0)
  for row in 0..grid.side {
    for column in 0..grid.side {
      here = Int(grid.at(column, row))
      across[column] += (here - grid.at(column + 1, row)).abs()
      down[row] += (here - grid.at(column, row + 1)).abs()
    }
  }

  (across, down)
}

// A seam would be a greater step over the tile's edge than any within it.
fn expect_no_seam(grid: Grid<u16>) {
  (across, down) = steps(grid)
  for sums in [across, down] {
    expect sums[..grid.side - 1].any(sum => sum >= sums[grid.side - 1])
  }
}

const close_up = Design {
  tile: 600,
  pixels: 240,
  length: Span { low: 80, high: 110 },
  width: Span { low: 70, high: 90 },
}

test "the height picture has no seam" {
  expect_no_seam(build(Design { ..close_up, seed: each(1..=4) }).heights)
}
