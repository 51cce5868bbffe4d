import ./grid { Grid }
import ./paint { Texel }
import ./seams { moved }
import ./tile { Tile }
import ./water { Terrain }

// A gray street with a wall down its last column, whose shadow falls over the tile's edge.
fn walled_street() -> Street {
  heights = List.filled_by(1600, i => if i % 40 == 39 { u16(20_000) } else { u16(0) })
  Street {
    tile: Tile { mm: 120, pixels: 40 },
    terrain: Terrain.after_rain(Grid { side: 40, cells: heights }, 0),
    texels: Grid { side: 40, cells: List.filled(1600, Texel { color: 0x80_8080, roughness: 255 }) },
  }
}

test "a shadow falls away from the sun, over the tile's edge" {
  greens = render(walled_street()).map(pixel => pixel.le_bytes()[1])
  (in_shadow, in_the_open, on_the_sunny_side) = (greens[2], greens[20], greens[36])
  expect in_shadow + 30 < on_the_sunny_side <= in_the_open
}

// A street whose color and roughness go by its height.
fn lit(mm: Int, heights: Grid<u16>, rainfall: Size) -> Grid<u32> {
  side = heights.side
  texels = heights.cells.map(height => {
    Texel { color: 0x40_4040 + u32(height), roughness: u8(height % 256) }
  })

  street = Street {
    tile: Tile { mm, pixels: side },
    terrain: Terrain.after_rain(heights, rainfall),
    texels: Grid { side, cells: texels },
  }

  Grid { side, cells: render(street) }
}

test "the light is the same wherever the tile's edges are" (seed: Int, x: u8, y: u8) {
  var rng = random.new(seed)
  heights = Grid { side: 16, cells: List.filled_by(256, _ => u16(rng.below(12_000))) }
  expect lit(100, moved(heights, x, y), 0) == moved(lit(100, heights, 0), x, y)
}

test "the clouds in a flooded street run on over the edges" {
  picture = lit(each(700, 1500), Grid { side: 160, cells: List.filled(160 * 160, u16(0)) }, 9000)
  reds = Grid { side: 160, cells: picture.cells.map(pixel => Int(pixel % 256)) }
  expect Set.of(reds.cells).size > 20

  // Clouds are smooth, so a step differs from the one before it by little more than rounding.
  for i in 0..160 {
    expect (reds.at(-1, i) - 2 * reds.at(0, i) + reds.at(1, i)).abs() <= 2
    expect (reds.at(i, -1) - 2 * reds.at(i, 0) + reds.at(i, 1)).abs() <= 2
  }
}
