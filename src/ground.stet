// The solid ground at any place: carved stones in a bed of sand that has settled unevenly.
import random
import shading { smoothstep }
import ./carving { Carving, Flaws }
import ./design { Design }
import ./moss { Moss, moss_repeats }
import ./noise { Noise, noise_repeats }
import ./paving { Paving }
import ./tile { Point, Tile }
import ./tracks { Tracks, wear_repeats }

// Heights are in millimeters. This leaves room in the height picture for the deepest track below
// it, and for the tallest stone above it.
const sand_level: F32 = 37

// A stone's paint shades into the sand's over this much of its edge.
const sandy_rim: F32 = 1

pub type Ground {
  tile: Tile,
  centers: List<Point>,
  carvings: List<Carving?>,
  tracks: Tracks,
  moss: Moss,
  swells: Noise,
  hollows: Noise,
  lumps: Noise,
  dents: Noise,
  grain: Noise,
}

// What the ground is like at one place. The shares are from 0 to 1.
pub data Spot {
  height: F32,
  polish: F32,     // how much the cart wheels have rubbed here
  moss: F32 = 0,   // the share of the spot that moss hides
  stone: F32 = 0,  // the share that's stone, under any moss
  crown: F32 = 0,  // about 1 on top of a stone, and 0 at its foot
  chipped: F32 = 0,
  variant: u64 = 0,  // tells one stone from another
}

pub fn Ground.new(design: Design, paving: Paving) -> Ground {
  tile = design.tile()
  var rng = random.stream(design.seed, 1)
  size = F32(min(design.lengths().high, design.widths().high))
  Ground {
    tile,
    centers: paving.stones.map(stone => stone.center),
    tracks: Tracks(design, edit rng),
    moss: Moss(design, edit rng),
    swells: Noise(tile, 900, edit rng),
    hollows: Noise(tile, 330, edit rng),
    lumps: Noise(tile, size / 3, edit rng),
    dents: Noise(tile, size / 9, edit rng),
    grain: Noise(tile, 4.5, edit rng),
    carvings: paving.stones.map(stone => Carving.of(stone, tile, edit rng)),
  }
}

// `owner` is the number of the stone that covers the place, if any does.
pub fn Ground.at(self, point: Point, owner: Int?) -> Spot {
  // Whatever the artist chooses, the ground fits the height picture.
  claim 0 <= result.height <= 65.5

  wear = @tracks.wear(point)
  sand = settled_sand(@swells.at(point), @hollows.at(point), wear.sunk)
  bare = @above_sand(point, owner, wear.polish)
  @bedded(bare, sand, @moss.thickness(point, wear.polish))
}

fn settled_sand(swell: F32, hollow: F32, sunk: F32) -> F32 {
  proved require -1 <= swell <= 1 and -1 <= hollow <= 1 and 0 <= sunk <= 30.01
  claim 0.9 <= result <= 43.1

  sand_level + 4.5 * swell + 1.5 * hollow - sunk
}

// Sets a bare spot on the sand, under moss that reaches `moss` above the sand.
fn Ground.bedded(self, bare: Spot, sand: F32, moss: F32) -> Spot {
  proved require -0.61 <= bare.height <= 21.61 and 0.9 <= sand <= 43.1 and 0 <= moss <= 6.51
  claim 0 <= result.height <= 65.5

  above_stone = moss - max(bare.height, 0)
  Spot { ..bare, height: sand + bare.height + max(above_stone, 0), moss: @moss.cover(above_stone) }
}

// The spot with no moss on it, and with its height measured from the sand.
fn Ground.above_sand(self, point: Point, owner: Int?, polish: F32) -> Spot {
  proved require 0 <= polish <= 1.001
  claim -0.61 <= result.height <= 21.61

  grain = @grain.at(point)
  joint = Spot { height: 0.6 * grain, polish }
  number = owner else return joint
  carving = @carvings[number] else return joint

  flaws = flaws_of(@lumps.at(point, carving.variant), @dents.at(point, carving.variant))
  face = carving.face(@tile.offset_mm(@centers[number].offset_to(point)), flaws, polish)

  // The sand's grain dies away over a pixel. What the spot is made of doesn't depend on the pixels.
  blur = max(@tile.mm_per_pixel(), 1)
  smoothness = smoothstep(0, blur, face.depth)
  proof smoothstep_is_a_share(0, blur, face.depth)
  Spot {
    height: with_grain(face.height, grain, smoothness, polish),
    polish,
    stone: smoothstep(0, sandy_rim, face.depth),
    crown: face.height / carving.rise,
    chipped: face.chipped,
    variant: carving.variant,
  }
}

// This holds even of a NaN or an infinity.
proof fn smoothstep_is_a_share(from: F32, to: F32, x: F32) {
  claim 0 <= smoothstep(from, to, x) <= 1.0001
}

fn flaws_of(lumps: F32, dents: F32) -> Flaws {
  proved require -1 <= lumps <= 1 and -1 <= dents <= 1
  claim result.lumps.abs() <= 1.001

  Flaws { ragged: 0.6 * lumps + 0.4 * dents, lumps: 0.7 * lumps + 0.3 * dents }
}

// Stone is less grainy than sand, and polished stone less still.
fn with_grain(height: F32, grain: F32, smoothness: F32, polish: F32) -> F32 {
  proved require 0 <= height <= 21 and -1 <= grain <= 1
  proved require 0 <= smoothness <= 1.0001 and 0 <= polish <= 1.001
  claim -0.61 <= result <= 21.61

  height + (0.6 - (0.4 + 0.15 * polish) * smoothness) * grain
}

// The ground is the same on every tile, so a stone keeps its shape and markings over an edge.
pub proof fn ground_repeats(ground: Ground, owner: Int?, here: Point, there: Point) {
  require here.repeats(there)

  claim if ground.at(here, owner) returns first and ground.at(there, owner) returns second {
    identical(first, second)
  }

  wear_repeats(ground.tracks, here, there)
  moss_repeats(ground.moss, ground.tracks.wear(here).polish, here, there)
  noise_repeats(ground.swells, here, there)
  noise_repeats(ground.hollows, here, there)
  noise_repeats(ground.lumps, here, there)
  noise_repeats(ground.dents, here, there)
  noise_repeats(ground.grain, here, there)
  prove every center in ground.centers { center.offset_to(here) == center.offset_to(there) }
}
