// The color and roughness of the ground.
import random
import shading { Rgb, mix, saturate, smoothstep, srgb }
import ./design { Design }
import ./ground { Spot }
import ./noise { Noise, noise_repeats }
import ./tile { Point }

// A quarry's stones are mostly of the first colors, with a few of the last.
const granites: List<Rgb> = [
  0x8b8884, 0x7c7d7f, 0x948b80, 0x6f7072, 0x9c958a, 0x877a74, 0x5f6063, 0x988b79,
].map(hex => srgb(u32(hex)))

const tire_marks = srgb(0x55565a)
const dirt = srgb(0x39342e)
const sand = srgb(0x675f52)
const old_moss = srgb(0x2f3a1e)
const young_moss = srgb(0x5e6c35)

pub data Finish {
  color: Rgb,      // with no light or shadow in it
  roughness: F32,  // from 0 for a mirror to 1
}

pub type Painter { stains: Noise, mottle: Noise, flecks: Noise, crystals: Noise }

pub fn Painter.new(design: Design) -> Painter {
  tile = design.tile()
  var rng = random.stream(design.seed, 2)
  Painter {
    stains: Noise(tile, 420, edit rng),
    mottle: Noise(tile, 55, edit rng),
    flecks: Noise(tile, 13, edit rng),
    crystals: Noise(tile, 5.2, edit rng),
  }
}

pub fn Painter.finish(self, point: Point, spot: Spot) -> Finish {
  stain = @stains.at(point)
  grit = 0.6 * @crystals.at(point) + 0.3 * @flecks.at(point)
  joint = Finish { color: dirt.mix(sand, saturate(0.45 + 0.6 * stain + grit)), roughness: 0.95 }
  bare = if spot.stone == 0 {
    joint
  } else {
    joint.mix(@stone_finish(point, spot, stain), spot.stone)
  }

  if spot.moss == 0 { return bare }

  green = old_moss.mix(young_moss, saturate(0.4 + 0.6 * @mottle.at(point) + 0.9 * grit))
  bare.mix(Finish { color: green, roughness: 1 }, spot.moss)
}

// The same ground has the same color and roughness on every tile.
pub proof fn finish_repeats(painter: Painter, spot: Spot, here: Point, there: Point) {
  require here.repeats(there)

  claim if painter.finish(here, spot) returns first and painter.finish(there, spot) returns second {
    identical(first, second)
  }

  noise_repeats(painter.stains, here, there)
  noise_repeats(painter.mottle, here, there)
  noise_repeats(painter.flecks, here, there)
  noise_repeats(painter.crystals, here, there)
  prove identical(painter.mottle.at(here, spot.variant), painter.mottle.at(there, spot.variant))
  prove identical(painter.flecks.at(here, spot.variant), painter.flecks.at(there, spot.variant))
  prove identical(painter.crystals.at(here, spot.variant), painter.crystals.at(there, spot.variant))
}

fn Painter.stone_finish(self, point: Point, spot: Spot, stain: F32) -> Finish {
  mottle = @mottle.at(point, spot.variant)
  flecks = @flecks.at(point, spot.variant)
  crystals = @crystals.at(point, spot.variant)
  speckle = mix(0.2, 0.55, share_of(spot.variant, 0))
  brightness = 1 + 0.4 * mottle + 0.3 * flecks + speckle * crystals + 0.15 * stain
  body = rock_color(spot.variant) * (1 + 0.25 * spot.chipped)

  // Dirt clings to the flanks, and feet keep the crowns clean.
  grime = 0.6 * smoothstep(0.75, 0, spot.crown + 0.35 * mottle)

  // Iron tires darken and polish the crowns, but can't reach into a chip.
  rubbed = spot.polish * smoothstep(0.35, 0.7, spot.crown) * (1 - spot.chipped)
  unworn = mix(0.56, 0.7, share_of(spot.variant, 1)) + 0.12 * flecks + 0.15 * spot.chipped
  Finish {
    color: (body * brightness).mix(tire_marks, 0.35 * rubbed).mix(dirt, grime),
    roughness: saturate(unworn - 0.27 * rubbed + 0.3 * grime),
  }
}

fn rock_color(variant: u64) -> Rgb {
  pick = (share_of(variant, 2).pow(1.6) * F32(granites.size)).floor().to_int()
    else panic("a share is finite")
  granites[pick] * mix(0.75, 1.15, share_of(variant, 3))
}

// One of a stone's four random numbers, each at least 0 and less than 1.
fn share_of(variant: u64, which: Int) -> F32 {
  require 0 <= which < 4

  F32((variant >> (16 * which)) & 0xffff) / 65_536
}

fn Finish.mix(self, other: Finish, share: F32) -> Finish {
  Finish {
    color: @color.mix(other.color, share),
    roughness: mix(@roughness, other.roughness, share),
  }
}

// A finish as the pictures store it.
pub data Texel { color: u32, roughness: u8 }

pub fn Finish.to_texel(self) -> Texel {
  Texel {
    color: @color.opaque().to_packed(),
    roughness: u8((@roughness * 255).round().to_int_clamped(0, 255)),
  }
}
