// Makes a street, pixel by pixel.
import parallel
import ./design { Design }
import ./grid { Grid }
import ./ground { Ground }
import ./layout
import ./paint { Painter, Texel }
import ./tile { Tile }
import ./water { Terrain }
import ./wetting

// How far each puddle has dried since the rain, in micrometers. Without this, every pore of every
// stone would hold a speck of water.
const drying = 1200

pub data Street { tile: Tile, terrain: Terrain, texels: Grid<Texel> }
  where terrain.heights.side == tile.pixels, texels.side == tile.pixels

// It can't ask the clock or the machine for anything, so a design always gives the same street.
pub fn build(design: Design) -> Street uses nothing {
  claim if design.puddle_depth is some(mm) {
    every depth in result.terrain.depths.cells { depth <= mm * 1000 }
  }

  tile = design.tile()
  var (heights, texels) = dry_street(design)
  rainfall = (design.rain * 1000).round().to_int() else panic("the rain is finite")
  var terrain =
    Terrain.after_rain(Grid { side: tile.pixels, cells: heights }, Size(rainfall), drying)
  if design.puddle_depth is some(mm) { terrain = terrain.no_deeper_than(u16(mm * 1000)) }
  wetting.soak(edit texels, terrain.depths, tile)
  Street { tile, terrain, texels: Grid { side: tile.pixels, cells: texels } }
}

// Each pixel's height in micrometers, and its finish.
fn dry_street(design: Design) -> (List<u16>, List<Texel>) {
  tile = design.tile()
  paving = layout.pave(design)
  ground = Ground(design, paving)
  painter = Painter(design)
  lines = parallel.filled_by(tile.pixels, row => {
    var heights = List<u16>(), texels = List<Texel>()
    for column, owner in paving.owners(tile, row) {
      point = tile.pixel(column, row)
      spot = ground.at(point, owner)
      heights.push(to_micrometers(spot.height))
      texels.push(painter.finish(point, spot).to_texel())
    }

    (heights, texels)
  })

  var heights = List<u16>(), texels = List<Texel>()
  for line in take lines {
    heights.extend(line.0)
    texels.extend(line.1)
  }

  (heights, texels)
}

fn to_micrometers(mm: F32) -> u16 {
  proved require 0 <= mm <= 65.5
  claim never panics

  u16((mm * 1000).round().to_int(0, 65_535) else panic("the ground fits the height picture"))
}
