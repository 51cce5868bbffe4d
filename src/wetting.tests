import ./seams { moved }

const gray = Texel { color: 0xff80_8080, roughness: 200 }

// A gray street with a pixel about every 3 mm, after the rain.
fn soaked(depths: Grid<u16>) -> Grid<Texel> {
  var cells = List.filled(1024, gray)
  soak(edit cells, depths, Tile { mm: 100, pixels: 32 })
  Grid { side: 32, cells }
}

test "a puddle and its damp rim look the same wherever the tile's edges cross them" {
  depths = Grid {
    side: 32,
    cells: List.filled_by(1024, i => u16(if i < 2 { 900 + i * 900 } else { 0 })),
  }

  on_corner = soaked(depths)
  expect on_corner.cells.count(texel => texel != gray) == 2 + 2 * 8
  for column in -4..=5 {
    for row in -4..=4 {
      expect soaked(moved(depths, column, row)) == moved(on_corner, column, row)
    }
  }
}
