// The solid ground at any place: carved stones in a bed of sand that has settled unevenly.
import random
import shading { smoothstep }
import ./carving { Carving, Flaws }
import ./design { Design }
import ./moss { Moss }
import ./noise { Noise }
import ./paving { Paving }
import ./tile { Point, Tile }
import ./tracks { Tracks }

// Heights are in millimeters, and have to fit the height picture's range of 0 to 65.535. The sand
// is within 7 of this level, or up to 30 lower in a track, and no stone stands more than 21
// above it.
const sand_level: F32 = 37

pub type Ground {
  tile: Tile,
  centers: List<Point>,
  carvings: List<Carving?>,
  tracks: Tracks,
  moss: Moss,
  swells: Noise,
  hollows: Noise,
  lumps: Noise,
  dents: Noise,
  grain: Noise,
}

// What the ground is like at one place. The shares are from 0 to 1.
pub data Spot {
  height: F32,
  polish: F32,     // how much the cart wheels have rubbed here
  moss: F32 = 0,   // the share of the pixel that moss hides
  stone: F32 = 0,  // the share that's stone, under any moss
  crown: F32 = 0,  // about 1 on top of a stone, and 0 at its foot
  chipped: F32 = 0,
  variant: u64 = 0,  // tells one stone from another
}

pub fn Ground.new(design: Design, paving: Paving) -> Ground {
  tile = design.frame()
  var rng = random.stream(design.seed, 1)
  size = F32(min(design.lengths().high, design.widths().high))
  Ground {
    tile,
    centers: paving.stones.map(stone => stone.center),
    tracks: Tracks(design, edit rng),
    moss: Moss(design, edit rng),
    swells: Noise(tile, 900, edit rng),
    hollows: Noise(tile, 330, edit rng),
    lumps: Noise(tile, size / 3, edit rng),
    dents: Noise(tile, size / 9, edit rng),
    grain: Noise(tile, 4.5, edit rng),
    carvings: paving.stones.map(stone => Carving.of(stone, tile, edit rng)),
  }
}

// `owner` is the number of the stone that covers the place, if any does.
pub fn Ground.at(self, point: Point, owner: Int?) -> Spot {
  wear = @tracks.wear(point)
  sand = sand_level + 4.5 * @swells.at(point) + 1.5 * @hollows.at(point) - wear.sunk
  bare = @above_sand(point, owner, wear.polish)
  moss = @moss.thickness(point, wear.polish)
  above_stone = moss - max(bare.height, 0)
  Spot {
    ..bare,
    height: sand + bare.height + max(above_stone, 0),
    moss: smoothstep(0, 1.5, above_stone),
  }
}

// The spot with no moss on it, and with its height measured from the sand.
fn Ground.above_sand(self, point: Point, owner: Int?, polish: F32) -> Spot {
  grain = @grain.at(point)
  joint = Spot { height: 0.6 * grain, polish }
  number = owner else return joint
  carving = @carvings[number] else return joint

  lumps = @lumps.at(point, carving.variant)
  dents = @dents.at(point, carving.variant)
  flaws = Flaws { ragged: 0.6 * lumps + 0.4 * dents, lumps: 0.7 * lumps + 0.3 * dents }
  face = carving.face(@tile.offset_mm(@centers[number].offset_to(point)), flaws, polish)
  stone = smoothstep(0, max(@tile.mm_per_pixel(), 1), face.depth)
  Spot {
    height: face.height + (0.6 - (0.4 + 0.15 * polish) * stone) * grain,
    polish,
    stone,
    crown: face.height / carving.rise,
    chipped: face.chipped,
    variant: carving.variant,
  }
}
