import ./design { Pattern, Span }

// How much the pixels differ between each column and the next, and then each row and the next.
fn steps(grid: Grid<u16>) -> (List<Int>, List<Int>) {
  var across = List.filled(grid.side, 0), down = List.filled(grid.side, 0)
  for row in 0..grid.side {
    for column in 0..grid.side {
      here = Int(grid.at(column, row))
      across[column] += (here - grid.at(column + 1, row)).abs()
      down[row] += (here - grid.at(column, row + 1)).abs()
    }
  }

  (across, down)
}

// A seam would be a greater step over the tile's edge than any within it.
fn expect_no_seam(grid: Grid<u16>) {
  (across, down) = steps(grid)
  for sums in [across, down] {
    expect sums[..grid.side - 1].any(sum => sum >= sums[grid.side - 1])
  }
}

const close_up = Design {
  tile: 600,
  pixels: 240,
  length: Span { low: 80, high: 110 },
  width: Span { low: 70, high: 90 },
}

fn Street.channel(self, of: fn(Texel) -> u8) -> Grid<u16> {
  Grid { side: @tile.pixels, cells: @texels.cells.map(texel => u16(of(texel))) }
}

test "no picture has a seam" {
  street = build(Design { ..close_up, pattern: each(Pattern.all), seed: each(1..=2) })
  expect_no_seam(street.heights)
  expect_no_seam(street.channel(texel => texel.color.le_bytes()[1]))
  expect_no_seam(street.channel(texel => texel.roughness))
}

test "the pictures match: joints are low and rough, and stones are high and smoother" {
  street = build(close_up)
  paving = layout.pave(close_up)
  var joints = List<Int>(), crowns = List<Int>()
  for row in 0..close_up.pixels {
    for column, owner in paving.owners(street.tile, row) {
      roughness = street.texels.at(column, row).roughness
      if owner is none {
        expect roughness > 230
        joints.push(street.heights.at(column, row))
      } else if roughness < 180 {
        crowns.push(street.heights.at(column, row))
      }
    }
  }

  expect crowns.size > 2 * joints.size
  expect crowns.sum() / crowns.size > joints.sum() / joints.size + 6000
}
