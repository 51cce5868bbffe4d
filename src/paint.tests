import ./design { Pattern, Span }
import ./ground { Ground, sample }
import ./layout
import ./paving { Paving }
import ./seams { across_edges }
import ./tile { Pixels, Tile }

// Its track lies over the left and right edges.
const yard = Design {
  tile_mm: 600,
  length: Span { low: 80, high: 110 },
  width: Span { low: 70, high: 90 },
  track: [60],
  track_width: 200,
  moss: 80,
}

// The two places are on opposite edges, and a seventh of a micrometer apart once the tile repeats.
test "color and roughness run on over the edges, to well within one level of a picture" (
  pattern: Pattern,
  seed: Int,
) {
  design = Design { ..yard, pattern, seed }
  paving = layout.pave(design)
  (ground, painter) = (Ground(design, paving), Painter(design))
  for (first, last) in across_edges(128) {
    here = painter.finish(first, sample(ground, paving, first))
    there = painter.finish(last, sample(ground, paving, last))

    // A level is 0.004 of roughness, and at least 0.9% of a color's light.
    expect here.roughness.is_near(there.roughness, 0.0005)
    expect (here.color.r / there.color.r).is_near(1, 0.002)
    expect (here.color.g / there.color.g).is_near(1, 0.002)
    expect (here.color.b / there.color.b).is_near(1, 0.002)
  }
}

type StoneSize = Int where 10 <= it <= 200

// The mean levels of red, green, blue and roughness.
pub fn mean_levels(texels: [Texel]) -> List<F64> {
  sums = [0, 1, 2].map(channel => texels.sum(texel => Int(texel.color.le_bytes()[channel])))
  (sums + [texels.sum(texel => Int(texel.roughness))]).map(sum => F64(sum) / F64(texels.size))
}

// The paint at 50 by 50 spots, whatever the design's pixels are.
fn painted_spots(design: Design, paving: Paving) -> List<Texel> {
  (ground, painter) = (Ground(design, paving), Painter(design))
  spots = Tile { mm: design.tile_mm, pixels: 50 }
  var texels = List<Texel>()
  for row in 0..spots.pixels {
    for column, owner in paving.owners(spots, row) {
      point = spots.pixel(column, row)
      texels.push(painter.finish(point, ground.at(point, owner)).to_texel())
    }
  }

  texels
}

// One paving serves for all, since courses wander less under very large pixels. It has hundreds of
// stones, so that their markings even out.
test "the same stones have the same mean color and roughness, whatever the pixels' size" (
  pattern: Pattern,
  length: StoneSize,
  width: StoneSize,
  gap: u8,
  pixels: Pixels,
  seed: Int,
) {
  joint = Int(gap) % (min(length, width) + 1)
  finest = Design {
    pattern,
    tile_mm: 16 * (max(length, width) + joint),
    pixels: 16_384,
    length: Span { low: length, high: length },
    width: Span { low: width, high: width },
    joint,
    moss: 0,
    track_depth: 0,
    seed,
  }

  paving = layout.pave(finest)
  fine = mean_levels(painted_spots(finest, paving))
  for side in [pixels, 1 + pixels % 32] {
    for i, mean in mean_levels(painted_spots(Design { ..finest, pixels: side }, paving)) {
      expect mean.is_near(fine[i], 3)
    }
  }
}

test "a texel has its color in sRGB with red first, and white for matte" {
  texel = Finish { color: srgb(0x20_80c0), roughness: 1 }.to_texel()
  expect texel.color.le_bytes()[..3] == [0x20, 0x80, 0xc0] and texel.roughness == 255
}
