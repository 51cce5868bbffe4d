import ./grid { Grid }
import ./paint { Texel }
import ./tile { Tile }
import ./water { Terrain }

// A gray street with a wall down its last column, whose shadow falls over the tile's edge.
fn walled_street() -> Street {
  heights = List.filled_by(1600, i => if i % 40 == 39 { u16(20_000) } else { u16(0) })
  Street {
    tile: Tile { mm: 120, pixels: 40 },
    terrain: Terrain.after_rain(Grid { side: 40, cells: heights }, 0),
    texels: Grid { side: 40, cells: List.filled(1600, Texel { color: 0x80_8080, roughness: 255 }) },
  }
}

test "a shadow falls away from the sun, over the tile's edge" {
  greens = render(walled_street()).map(pixel => pixel.le_bytes()[1])
  (in_shadow, in_the_open, on_the_sunny_side) = (greens[2], greens[20], greens[36])
  expect in_shadow + 30 < on_the_sunny_side <= in_the_open
}
