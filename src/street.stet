// Makes a street, pixel by pixel.
import ./design { Design }
import ./grid { Grid }
import ./layout

pub data Street {
  heights: Grid<u16>,  // of the solid ground, in micrometers
}

pub fn build(design: Design) -> Street {
  tile = design.frame()
  paving = layout.pave(design)
  var cells = List.filled(tile.pixels * tile.pixels, u16(0))
  cells.parallel_chunks(tile.pixels, (start, edit line) => {
    for column, owner in paving.owners(tile, start / tile.pixels) {
      line[column] = if owner is none { 40_000 } else { 52_000 }
    }
  })

  Street { heights: Grid { side: tile.pixels, cells } }
}
