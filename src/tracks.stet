// The ruts that carts have worn along the street, from the top of the picture to the bottom.
import random { Rng }
import shading { smoothstep }
import ./design { Design }
import ./noise { Noise, noise_repeats }
import ./tile { Point, Tile, step_between }

// A rut this many millimeters deep has had enough traffic to polish its stones fully.
const polished_at: F32 = 8

pub type Tracks { tile: Tile, middles: List<i32>, width: F32, depth: F32, meander: Noise }
  claim 0 <= @depth <= 30

pub data Wear {
  sunk: F32,    // in millimeters
  polish: F32,  // from 0 to 1
}

pub fn Tracks.new(design: Design, edit rng: Rng) -> Tracks {
  tile = design.tile()
  places: List<Int> = if design.track.is_empty() {
    [tile.mm / 4, tile.mm * 3 / 4]
  } else {
    design.track
  }

  Tracks {
    tile,
    middles: places.map(mm => tile.to_ticks(F32(mm))),
    width: F32(design.track_width),
    depth: F32(design.track_depth),
    meander: Noise(tile, 1100, edit rng),
  }
}

pub fn Tracks.wear(self, point: Point) -> Wear {
  claim 0 <= result.sunk <= 30.01 and 0 <= result.polish <= 1.001

  // Carts sway, and all their wheels sway together.
  on_middle_line = Point { x: 0, y: point.y }
  sway = @tile.to_ticks(0.12 * @width * @meander.at(on_middle_line))
  var share: F32 = 0
  for middle in @middles {
    invariant 0 <= share <= 1.0001

    distance = F32(step_between(middle + sway, point.x).abs()) * @tile.mm_per_tick()
    share = max(share, smoothstep(@width / 2, 0, distance))
  }

  Wear.of(@depth, share, @meander.at(point, 1))
}

// `share` is 1 in the middle of a track, and 0 beside it.
fn Wear.of(depth: F32, share: F32, unevenness: F32) -> Wear {
  proved require 0 <= depth <= 30 and 0 <= share <= 1.0001 and -1 <= unevenness <= 1
  claim 0 <= result.sunk <= 30.01 and 0 <= result.polish <= 1.001

  (nearness, traffic) = (smoothstep(0, 0.8, share), min(depth / polished_at, 1))
  Wear { sunk: depth * share * (0.85 + 0.15 * unevenness), polish: nearness * traffic }
}

pub proof fn wear_repeats(tracks: Tracks, here: Point, there: Point) {
  require here.repeats(there)

  claim if tracks.wear(here) returns first and tracks.wear(there) returns second {
    identical(first, second)
  }

  noise_repeats(tracks.meander, here, there)
  noise_repeats(tracks.meander, Point { x: 0, y: here.y }, Point { x: 0, y: there.y })
  prove every from: i32 { step_between(from, here.x) == step_between(from, there.x) }
}
