// The shape of one stone: domed, tilted, rounded at its edges and chipped. Lengths are in
// millimeters, and places are measured from the stone's center.
part proofs/carving

import math { tau }
import random { Rng }
import shading { Vec2, mix, saturate, smoothstep, vec2 }
import ./outline { Outline }
import ./stone { Stone, extent }
import ./tile { Tile }

// The most that a stone's crown typically stands above the sand.
const tallest_rise: F32 = 13

// A scoop that was knocked out of the edge.
data Chip { center: Vec2, radius: F32, depth: F32 }

pub type Carving {
  outline: Outline,
  axis: Vec2,       // along the course
  half_size: Vec2,  // along the axis and across it
  pub readonly rise: F32,
  shoulder: F32,  // the width of the rounded edge
  dome: F32,      // the share of the rise that's lost toward the edges
  tilt: Vec2,     // the share that's gained toward each end
  chips: List<Chip>,
  pub readonly variant: u64,  // chooses this stone's own markings
}
  claim 0 <= @rise <= 15
  claim 0.21 <= @dome <= 0.43 and @tilt.x.abs() <= 0.16 and @tilt.y.abs() <= 0.16
  claim every chip in @chips { 0 <= chip.depth <= 1 }
  claim is_measurable(@axis, @half_size)

// Places on a stone are divided by its size, so that can't be next to nothing.
fn is_measurable(axis: Vec2, half_size: Vec2) -> Bool {
  axis.x.abs() <= 2
    and axis.y.abs() <= 2
    and 0.001 <= half_size.x <= 100_000
    and 0.001 <= half_size.y <= 100_000
}

// What noise does to a stone at one place. Each is from -1 to 1.
pub data Flaws { ragged: F32, lumps: F32 }

pub data Face {
  height: F32,   // above the sand
  depth: F32,    // how far it is to the stone's edge, or negative on the sand
  chipped: F32,  // 1 inside a chip, and 0 elsewhere
}

fn between(edit rng: Rng, low: F32, high: F32) -> F32 {
  proved require -10 <= low <= high <= 10
  claim low - 0.001 <= result <= high + 0.001

  mix(low, high, F32(rng.float()))
}

// Returns none for a splinter, whose place is left to the sand.
pub fn Carving.of(stone: Stone, tile: Tile, edit rng: Rng) -> Carving? {
  axis = (stone.corners[1] - stone.corners[0]).normalize() else panic("a blank's corners differ")
  half_size = vec2(extent(stone.corners, axis), extent(stone.corners, axis.perpendicular()))
  if not is_measurable(axis, half_size) { return none }

  size = 2 * min(half_size.x, half_size.y)
  outline = try Outline.of(stone, tile, size * between(edit rng, 0.09, 0.24))
  var chips = List<Chip>()
  for _ in 0..rng.between(2, 7) { chips.push(chip_on(outline, size, edit rng)) }
  Carving {
    outline,
    axis,
    half_size,
    rise: min(size * 0.12, tallest_rise) * between(edit rng, 0.8, 1.15),
    shoulder: size * between(edit rng, 0.1, 0.18),
    dome: between(edit rng, 0.22, 0.42),
    tilt: vec2(between(edit rng, -0.15, 0.15), between(edit rng, -0.12, 0.12)),
    chips,
    variant: rng.next(),
  }
}

// Strikes the edge from a random side, which most often hits a corner.
fn chip_on(outline: Outline, size: F32, edit rng: Rng) -> Chip {
  claim 0 <= result.depth <= 1

  angle = between(edit rng, 0, F32(tau))
  outward = vec2(angle.cos(), angle.sin())
  corner = outline.core.max_by(each => each.dot(outward)) else panic("an outline has corners")
  slide = outward.perpendicular().scale(size * between(edit rng, -0.3, 0.3))
  Chip {
    center: corner + outward.scale(outline.radius) + slide,
    radius: size * between(edit rng, 0.16, 0.4),
    depth: between(edit rng, 0.35, 0.9),
  }
}

// `polish` goes from 0 to 1 as wheels grind the crown flat.
pub fn Carving.face(self, at: Vec2, flaws: Flaws, polish: F32) -> Face {
  proved require at.x.abs() <= 100_000 and at.y.abs() <= 100_000
  proved require flaws.lumps.abs() <= 1.001 and 0 <= polish <= 1.001
  claim 0 <= result.height <= 21

  var bite: F32 = 0
  for chip in @chips {
    invariant 0 <= bite <= 1

    inside = 1 - (at - chip.center).length() / chip.radius + 0.35 * flaws.ragged
    bite = max(bite, chip.depth * saturate(inside))
  }

  // Flaws and chips only ever take stone away, so it stays inside its cuts.
  depth = @outline.depth(at) - @shoulder * (0.22 * saturate(0.2 + flaws.ragged) + 0.45 * bite)
  edge = 1 - (1 - saturate(depth / @shoulder)).powi(3)
  crown = @crown(@spread(at), flaws.lumps)
  prove 0 <= edge <= 1
  Face {
    height: @rise * edge * worn(crown, polish) * (1 - bite),
    depth,
    chipped: smoothstep(0, 0.05, bite),
  }
}

// A place along the stone and across it, where 1 is its edge.
fn Carving.spread(self, at: Vec2) -> Vec2 {
  proved require at.x.abs() <= 100_000 and at.y.abs() <= 100_000
  claim result.x.abs() <= 1e9 and result.y.abs() <= 1e9

  vec2(at.dot(@axis), at.dot(@axis.perpendicular())).over(@half_size)
}

// The share of its rise that a new stone has at a place. Far out, the dome outweighs the tilt.
fn Carving.crown(self, spread: Vec2, lumps: F32) -> F32 {
  proved require spread.x.abs() <= 1e9 and spread.y.abs() <= 1e9 and lumps.abs() <= 1.001
  claim -1e19 <= result <= 1.35

  proof dome_outweighs_tilt(@dome, @tilt, spread)
  1 - @dome * spread.length_squared() + @tilt.dot(spread) + 0.2 * lumps
}

// What wheels leave of that share.
fn worn(crown: F32, polish: F32) -> F32 {
  proved require -1e19 <= crown <= 1.35 and 0 <= polish <= 1.001
  claim 0 <= result <= 1.36

  max(mix(crown, min(crown, 0.7), 0.65 * polish), 0)
}
