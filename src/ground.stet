// The solid ground at any place: carved stones in a bed of sand that has settled unevenly.
import random
import shading { smoothstep }
import ./carving { Carving, Flaws }
import ./design { Design }
import ./noise { Noise }
import ./paving { Paving }
import ./tile { Point, Tile }
import ./tracks { Tracks }

// Heights are in millimeters, and have to fit the height picture's range of 0 to 65.535. The sand
// is within 5 of this level, or up to 30 lower in a track, and no stone stands more than 22
// above it.
const sand_level: F32 = 38

pub type Ground {
  tile: Tile,
  centers: List<Point>,
  carvings: List<Carving?>,
  tracks: Tracks,
  swells: Noise,
  hollows: Noise,
  lumps: Noise,
  dents: Noise,
  grain: Noise,
}

// What the ground is like at one place. The shares are from 0 to 1.
pub data Spot {
  height: F32,
  stone: F32,  // the share of the pixel that's stone
  crown: F32,  // about 1 on top of a stone, and 0 at its foot
  chipped: F32,
  polish: F32,   // how much the cart wheels have rubbed here
  variant: u64,  // tells one stone from another
}

pub fn Ground.new(design: Design, paving: Paving) -> Ground {
  tile = design.frame()
  var rng = random.stream(design.seed, 1)
  size = F32(min(design.lengths().high, design.widths().high))
  Ground {
    tile,
    centers: paving.stones.map(stone => stone.center),
    tracks: Tracks(design, edit rng),
    swells: Noise(tile, 900, edit rng),
    hollows: Noise(tile, 330, edit rng),
    lumps: Noise(tile, size / 3, edit rng),
    dents: Noise(tile, size / 9, edit rng),
    grain: Noise(tile, 4.5, edit rng),
    carvings: paving.stones.map(stone => Carving.of(stone, tile, edit rng)),
  }
}

// `owner` is the number of the stone that covers the place, if any does.
pub fn Ground.at(self, point: Point, owner: Int?) -> Spot {
  wear = @tracks.wear(point)
  sand = sand_level + 3.2 * @swells.at(point) + 1.2 * @hollows.at(point) - wear.sunk
  grain = @grain.at(point)
  bare = Spot {
    height: sand + 0.6 * grain,
    stone: 0,
    crown: 0,
    chipped: 0,
    polish: wear.polish,
    variant: 0,
  }

  number = owner else return bare
  carving = @carvings[number] else return bare

  lumps = @lumps.at(point, carving.variant)
  dents = @dents.at(point, carving.variant)
  flaws = Flaws { ragged: 0.6 * lumps + 0.4 * dents, lumps: 0.7 * lumps + 0.3 * dents }
  face = carving.face(@tile.offset_mm(@centers[number].offset_to(point)), flaws, wear.polish)
  stone = smoothstep(0, max(@tile.mm_per_pixel(), 1), face.depth)
  Spot {
    height: sand + face.height + (0.6 - (0.4 + 0.15 * wear.polish) * stone) * grain,
    stone,
    crown: face.height / carving.rise,
    chipped: face.chipped,
    polish: wear.polish,
    variant: carving.variant,
  }
}
