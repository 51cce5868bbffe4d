// Makes a street, pixel by pixel.
import parallel
import ./design { Design }
import ./grid { Grid }
import ./ground { Ground }
import ./layout
import ./paint { Painter, Texel }
import ./tile { Tile }

pub data Street {
  tile: Tile,
  heights: Grid<u16>,  // of the solid ground, in micrometers
  texels: Grid<Texel>,
}

pub fn build(design: Design) -> Street {
  tile = design.frame()
  paving = layout.pave(design)
  ground = Ground(design, paving)
  painter = Painter(design)
  lines = parallel.filled_by(tile.pixels, row => {
    var heights = List<u16>(), texels = List<Texel>()
    for column, owner in paving.owners(tile, row) {
      point = tile.pixel(column, row)
      spot = ground.at(point, owner)
      heights.push(to_micrometers(spot.height))
      texels.push(painter.finish(point, spot).to_texel())
    }

    (heights, texels)
  })

  var heights = List<u16>(), texels = List<Texel>()
  for line in take lines {
    heights.extend(line.0)
    texels.extend(line.1)
  }

  Street {
    tile,
    heights: Grid { side: tile.pixels, cells: heights },
    texels: Grid { side: tile.pixels, cells: texels },
  }
}

fn to_micrometers(mm: F32) -> u16 {
  u16((mm * 1000).round().to_int(0, 65_535) else panic("the ground fits the height picture"))
}
