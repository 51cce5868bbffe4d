import shading { vec2 }
import ./design { Pattern, Span, TrackDepth }
import ./ground { sample }
import ./paint { mean_levels }
import ./paving { search_for_owner }
import ./rain
import ./tile { Point, ticks }

// How much the pixels differ between each column and the next, and then each row and the next.
fn steps(grid: Grid<u16>) -> (List<Int>, List<Int>) {
  var across = List.filled(grid.side, 0), down = List.filled(grid.side, 0)
  for row in 0..grid.side {
    for column in 0..grid.side {
      here = Int(grid.at(column, row))
      across[column] += (here - grid.at(column + 1, row)).abs()
      down[row] += (here - grid.at(column, row + 1)).abs()
    }
  }

  (across, down)
}

// A seam would be a greater step over the tile's edge than any within it.
fn expect_no_seam(grid: Grid<u16>) {
  (across, down) = steps(grid)
  for sums in [across, down] {
    expect sums[..grid.side - 1].any(sum => sum >= sums[grid.side - 1])
  }
}

const close_up = Design {
  tile_mm: 600,
  pixels: 240,
  rain: 0,
  moss: 0,
  track: [20],
  track_width: 200,
  length: Span { low: 80, high: 110 },
  width: Span { low: 70, high: 90 },
}

fn Street.channel(self, of: fn(Texel) -> u8) -> Grid<u16> {
  Grid { side: @tile.pixels, cells: @texels.cells.map(texel => u16(of(texel))) }
}

test "no picture has a seam" {
  street =
    build(Design { ..close_up, rain: 1.2, moss: 50, pattern: each(Pattern.all), seed: each(1..=2) })
  expect_no_seam(street.terrain.heights)
  expect_no_seam(street.terrain.depths)
  expect_no_seam(street.channel(texel => texel.color.le_bytes()[1]))
  expect_no_seam(street.channel(texel => texel.roughness))
}

// A seam of even one level has to come from the ground, the paint, the rain or the wetting, and
// each of those has its own test at the edges.
test "each pixel is the ground and the paint at its middle, and then only the rain changes it" (
  pattern: Pattern,
  seed: Int,
) {
  side = 21 + seed.floor_mod(4)
  design = Design { ..close_up, pixels: side, rain: 1.2, moss: 50, pattern, seed }
  paving = layout.pave(design)
  (ground, painter) = (Ground(design, paving), Painter(design))
  middles = List.filled_by(side, i => i32((i * ticks + ticks / 2) / side))
  var heights = List<u16>(), texels = List<Texel>()
  for y in middles {
    for x in middles {
      point = Point { x, y }
      spot = sample(ground, paving, point)
      heights.push(u16((spot.height * 1000).round().to_int() else panic("a height is finite")))
      texels.push(painter.finish(point, spot).to_texel())
    }
  }

  depths = rain.fall(Grid { side, cells: heights }, 1200, drying: 1200)
  wetting.soak(edit texels, depths, design.tile())
  street = build(design)
  expect street.terrain.heights.cells == heights
  expect street.terrain.depths == depths
  expect street.texels.cells == texels
}

test "the pictures match: joints are low and rough, and stones are high and smoother" {
  street = build(close_up)
  paving = layout.pave(close_up)
  var joints = List<Int>(), crowns = List<Int>()
  for row in 0..close_up.pixels {
    for column, owner in paving.owners(street.tile, row) {
      roughness = street.texels.at(column, row).roughness
      if owner is none {
        expect roughness > 230
        joints.push(street.terrain.heights.at(column, row))
      } else if roughness < 180 {
        crowns.push(street.terrain.heights.at(column, row))
      }
    }
  }

  expect crowns.size > 2 * joints.size
  expect crowns.sum() / crowns.size > joints.sum() / joints.size + 6000
}

type Extent = Int where 10 <= it <= 400

// Raises the high end of `span`, if need be, until `other` is at most 30 times as large.
fn thick_enough(span: Span, other: Span) -> Span {
  Span { ..span, high: max(span.high, (other.low + other.high).ceil_div(30) - span.low) }
}

// Any allowed mix of stones and joints, on a tile that's from the smallest allowed to twice that.
fn odd_design(pattern: Pattern, sizes: [Extent; 4], gap: u8, room: u8, seed: Int) -> Design {
  along = Span { low: min(sizes[0], sizes[1]), high: max(sizes[0], sizes[1]) }
  across = Span { low: min(sizes[2], sizes[3]), high: max(sizes[2], sizes[3]) }
  (length, width) = (thick_enough(along, across), thick_enough(across, along))
  joint = Int(gap) % (min(length.low, width.low) + 1)
  smallest = max(5 * (max(length.high, width.high) + joint), 100)
  tile_mm = smallest + smallest * room / 255
  Design { pattern, tile_mm, pixels: 24, length, width, joint, seed }
}

test "any stones can be laid, and no joint is narrower than asked" (
  pattern: Pattern,
  sizes: [Extent; 4],
  gap: u8,
  room: u8,
  track_depth: TrackDepth,
  seed: Int,
) {
  design = Design { ..odd_design(pattern, sizes, gap, room, seed), track_depth }
  tile = build(design).tile
  paving = layout.pave(design)
  for row in 0..tile.pixels {
    for column, owner in paving.owners(tile, row) {
      number = owner else continue
      angle = F32(row * tile.pixels + column)
      step = tile.point_at(vec2(angle.cos(), angle.sin()).scale(0.999 * F32(design.joint)))
      here = tile.pixel(column, row)
      near = Point { x: here.x + step.x, y: here.y + step.y }
      expect (search_for_owner(paving, near) else number) == number
    }
  }
}

test "stones cover most of the street" {
  for (joint, least_percent) in [(0, 93), (8, 78), (20, 62)] {
    design = Design { pattern: each(Pattern.all), pixels: 100, joint }
    paving = layout.pave(design)
    var covered = 0
    for row in 0..100 {
      covered += paving.owners(design.tile(), row).count(owner => owner is not none)
    }

    expect covered >= least_percent * 100
  }
}

test "a track is lower and shinier than a new street, and leaves the rest alone" {
  (worn, new) = (build(close_up), build(Design { ..close_up, track_depth: 0 }))
  var gain = 0
  for row in 0..close_up.pixels {
    expect worn.terrain.heights.at(8, row) + 5000 < new.terrain.heights.at(8, row)
    gain += Int(new.texels.at(8, row).roughness) - worn.texels.at(8, row).roughness
    expect worn.terrain.heights.at(128, row) == new.terrain.heights.at(128, row)
  }

  expect gain / close_up.pixels > 20
}

test "rain gathers in the track, shines just where it lies, and leaves the ground as it was" {
  (dry, wet) = (build(close_up), build(Design { ..close_up, rain: 1.2 }))
  expect wet.terrain.heights == dry.terrain.heights
  expect dry.terrain.depths.cells.all(depth => depth == 0)
  for i, depth in wet.terrain.depths.cells {
    expect (depth > 0) == (wet.texels.cells[i].roughness < 16)
  }

  wet_pixels = [8, 128].map(column => {
    List
      .filled_by(close_up.pixels, row => wet.terrain.depths.at(column, row))
      .count(depth => depth > 0)
  })

  expect wet_pixels[0] > 2 * wet_pixels[1]
}

test "with a puddle depth, the paint and its damp rims are those of the water that's left" {
  mm = each(1, 4)
  (dry, wet) = (build(close_up), build(Design { ..close_up, rain: 5 }))
  shallow = build(Design { ..close_up, rain: 5, puddle_depth: mm })
  expect shallow.terrain.heights == dry.terrain.heights
  expect shallow.terrain.depths == wet.terrain.no_deeper_than(u16(mm * 1000)).depths
  expect shallow.terrain.depths != wet.terrain.depths

  var texels = copy dry.texels.cells
  wetting.soak(edit texels, shallow.terrain.depths, dry.tile)
  expect shallow.texels.cells == texels
}

test "moss fills joints and never lowers the ground, and keeps off the crowns and the track" {
  bare = build(close_up)
  var greens = List<Int>()
  for moss in [30, 60, 100] {
    mossy = build(Design { ..close_up, moss })
    var grown = 0
    for i, height in bare.terrain.heights.cells {
      gain = Int(mossy.terrain.heights.cells[i]) - height
      expect 0 <= gain <= 6501
      if i % close_up.pixels == 8 or bare.texels.cells[i].roughness < 150 { expect gain == 0 }
      if gain > 1500 {
        [red, green, blue, _] = mossy.texels.cells[i].color.le_bytes()
        expect green > red > blue
        grown += 1
      }
    }

    greens.push(grown)
  }

  expect 0 < greens[0] < greens[1] < greens[2]
}

test "moss is green in the joints, even if some stones are tiny" {
  design = Design { ..close_up, length: Span { low: 10, high: 110 }, moss: 100, track_depth: 0 }
  (street, paving) = (build(design), layout.pave(design))
  var joints = 0, green_joints = 0
  for row in 0..design.pixels {
    for column, owner in paving.owners(street.tile, row) {
      if owner is not none { continue }
      [red, green, _, _] = street.texels.at(column, row).color.le_bytes()
      joints += 1
      if green > red { green_joints += 1 }
    }
  }

  expect green_joints * 100 / joints >= 80
}

test "the deepest tracks, the tallest stones and the thickest moss fit the height picture" {
  (tile_mm, size) = each((100, 10), (1000, 200), (100_000, 20_000))
  stones = Span { low: size, high: size }
  design = Design {
    pattern: each(Pattern.all),
    tile_mm,
    pixels: 64,
    length: stones,
    width: stones,
    joint: 0,
    track_width: 100_000,
    track_depth: each(0, 30),
    moss: 100,
  }

  // Nor is any cut off at black or white.
  expect build(design).terrain.heights.cells.all(height => 0 < height < 65_535)
}

// The texels at the middles of a grid of 25 by 25 squares.
fn at_625_spots(design: Design) -> List<Texel> {
  (texels, stride) = (build(design).texels, design.pixels / 25)
  List.filled_by(625, i => texels.at(i % 25 * stride + stride / 2, i / 25 * stride + stride / 2))
}

test "a 25-pixel picture has the mean color and roughness of the same spots in a large one" {
  set_time_limit(120s)
  size = each<Span?>(none, Span { low: 30, high: 50 })
  design = Design {
    pattern: each(Pattern.all),
    length: size,
    width: size,
    rain: 0,
    moss: 0,
    track_depth: 0,
  }

  large = mean_levels(at_625_spots(Design { ..design, pixels: 1025 }))
  for i, mean in mean_levels(at_625_spots(Design { ..design, pixels: 25 })) {
    expect mean.is_near(large[i], 3)
  }
}
