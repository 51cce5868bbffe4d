// Where moss grows: in patches, low down between the stones, and not where wheels pass.
import random { Rng }
import shading { mix, saturate, smoothstep }
import ./design { Design }
import ./noise { Noise, noise_repeats }
import ./tile { Point }

pub type Moss { amount: F32, thickest: F32, patches: Noise, clumps: Noise, tufts: Noise }
  claim 0 <= @thickest <= 6.5

pub fn Moss.new(design: Design, edit rng: Rng) -> Moss {
  tile = design.tile()
  smallest = F32(min(design.lengths().low, design.widths().low))
  Moss {
    amount: F32(design.moss) / 100,
    // Small stones stand less high, and a thick cushion would bury them.
    thickest: min(0.05 * smallest, 6.5),
    patches: Noise(tile, 520, edit rng),
    clumps: Noise(tile, 60, edit rng),
    tufts: Noise(tile, 9, edit rng),
  }
}

// How far above the sand the moss reaches, in millimeters. It covers any stone that's lower.
pub fn Moss.thickness(self, point: Point, polish: F32) -> F32 {
  claim 0 <= result <= 6.51

  if @amount == 0 { return 0 }

  tufts = @tufts.at(point)
  favor = 0.6 * @patches.at(point) + 0.35 * @clumps.at(point) + 0.15 * tufts
  @cushion(favor + mix(-0.4, 0.55, @amount) - 1.7 * polish, tufts)
}

// The share of the ground that's hidden under `depth` millimeters of moss. Among small stones the
// whole cushion is thin, so it takes less.
pub fn Moss.cover(self, depth: F32) -> F32 { smoothstep(0, min(0.375 * @thickest, 1.5), depth) }

// Moss grows where `welcome` is above 0.
fn Moss.cushion(self, welcome: F32, tufts: F32) -> F32 {
  proved require -1 <= tufts <= 1
  claim 0 <= result <= 6.51

  @thickest * smoothstep(0, 0.3, welcome) * saturate(0.75 + 0.45 * tufts)
}

pub proof fn moss_repeats(moss: Moss, polish: F32, here: Point, there: Point) {
  require here.repeats(there)

  claim identical(moss.thickness(here, polish), moss.thickness(there, polish))

  noise_repeats(moss.patches, here, there)
  noise_repeats(moss.clumps, here, there)
  noise_repeats(moss.tufts, here, there)
}
