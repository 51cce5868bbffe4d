// How puddles change the color and the roughness of the street.
import shading { Rgba, mix, saturate, srgb }
import ./grid { Grid }
import ./paint { Finish, Texel }
import ./tile { Tile }

const murk = srgb(0x2c2f2a)

const water_roughness: F32 = 0.03

// Repaints a dry street. `depths` is in micrometers.
pub fn soak(edit texels: [Texel], depths: Grid<u16>, tile: Tile) {
  reach = (9 / tile.mm_per_pixel()).round().to_int() else panic("a pixel has a size")
  texels.parallel_each((i, edit texel) => {
    if depths.cells[i] > 0 {
      texel = under_water(texel, F32(depths.cells[i]) / 1000).to_texel()
      return
    }

    wet_nearby = wet_share(depths, i % tile.pixels, i / tile.pixels, reach)
    if wet_nearby > 0 { texel = damp(texel, saturate(2 * wet_nearby)).to_texel() }
  })
}

// The share of water among some pixels that are up to about `reach` pixels away.
fn wet_share(depths: Grid<u16>, column: Int, row: Int, reach: Int) -> F32 {
  steps = [(3, 1), (-1, 3), (-3, -1), (1, -3), (1, 1), (-1, 1), (-1, -1), (1, -1)]
  F32(steps.count(((x, y)) => depths.at(column + x * reach / 3, row + y * reach / 3) > 0)) / 8
}

fn damp(texel: Texel, share: F32) -> Finish {
  Finish {
    color: Rgba.from_packed(texel.color).rgb() * mix(1, 0.62, share),
    roughness: F32(texel.roughness) / 255 * mix(1, 0.65, share),
  }
}

fn under_water(texel: Texel, depth_mm: F32) -> Finish {
  Finish {
    color: damp(texel, 1).color.mix(murk, 1 - (-depth_mm / 9).exp()),
    roughness: water_roughness,
  }
}
