// Makes a street, pixel by pixel.
import ./design { Design }
import ./grid { Grid }
import ./ground { Ground }
import ./layout

pub data Street {
  heights: Grid<u16>,  // of the solid ground, in micrometers
}

pub fn build(design: Design) -> Street {
  tile = design.frame()
  paving = layout.pave(design)
  ground = Ground(design, paving)
  var cells = List.filled(tile.pixels * tile.pixels, u16(0))
  cells.parallel_chunks(tile.pixels, (start, edit line) => {
    row = start / tile.pixels
    for column, owner in paving.owners(tile, row) {
      line[column] = to_micrometers(ground.at(tile.pixel(column, row), owner).height)
    }
  })

  Street { heights: Grid { side: tile.pixels, cells } }
}

fn to_micrometers(mm: F32) -> u16 {
  u16((mm * 1000).round().to_int(0, 65_535) else panic("the ground fits the height picture"))
}
