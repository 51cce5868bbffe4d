import cli
import ./design { Pattern, Percent, Span }
import ./layout
import ./paving { search_for_owner }
import ./seams { across_edges }
import ./tile { Pixels, ticks }

const yard = Design {
  tile_mm: 1000,
  length: Span { low: 90, high: 150 },
  width: Span { low: 80, high: 110 },
}

// The ground at any place, and not just at a pixel's middle.
pub fn sample(ground: Ground, paving: Paving, point: Point) -> Spot {
  ground.at(point, search_for_owner(paving, point))
}

// The two places are on opposite edges, and a quarter of a micrometer apart once the tile repeats.
test "the ground at one edge runs on at the other, on the same stone" (
  pattern: Pattern,
  seed: Int,
) {
  design = Design { ..yard, pattern, seed }
  paving = layout.pave(design)
  ground = Ground(design, paving)
  var on_stone = 0
  for (first, last) in across_edges(64) {
    (here, there) = (sample(ground, paving, first), sample(ground, paving, last))
    expect here.height.is_near(there.height, 0.01)
    if here.stone > 0.01 {
      expect here.variant == there.variant
      on_stone += 1
    }
  }

  expect on_stone > 32
}

// Otherwise the stone would end in a cliff, where its pixels do.
test "no fitted stone is carved beyond its outline" (pattern: Pattern, seed: Int, is_tight: Bool) {
  design = Design { ..yard, pattern, seed, joint: if is_tight { 0 } else { 6 } }
  paving = layout.pave(design)
  ground = Ground(design, paving)
  var rng = random.new(seed)
  for number, stone in paving.stones {
    for _ in 0..30 {
      reach = stone.reach * 11 / 10
      point = Point {
        x: stone.center.x + i32(rng.between(-reach, reach)),
        y: stone.center.y + i32(rng.between(-reach, reach)),
      }

      if not stone.covers(point) {
        expect ground.at(point, number).height.is_near(ground.at(point, none).height, 0.01)
      }
    }
  }
}

type StoneSize = Int where 10 <= it <= 200

// A stone's flank is less steep than 6 in 1, and the sand's grain is under 1 mm. So the places that
// are judged are over a millimeter from any sand.
test "a spot that stands well above the sand is all stone, however large the pixels are" (
  pattern: Pattern,
  pixels: Pixels,
  seed: Int,
) {
  design = Design { ..yard, pattern, pixels: each(pixels, 1 + pixels % 32), moss: 0, seed }
  paving = layout.pave(design)
  ground = Ground(design, paving)
  var raised = 0
  for i in 0..400 {
    point = Point { x: i32(i * 153 % 400 * ticks / 400), y: i32(i * ticks / 400) }
    spot = sample(ground, paving, point)
    if spot.height > ground.at(point, none).height + 7 {
      expect spot.stone == 1
      raised += 1
    }
  }

  expect raised > 40
}

// No two of the places share a row or a column, since whole rows of them could lie in the joints
// between courses. Two Fibonacci numbers spread them evenly.
fn share_of_stone(design: Design) -> F64 {
  (count, stride) = (2584, 1597)
  paving = layout.pave(design)
  ground = Ground(design, paving)
  var on_stone = 0
  for i in 0..count {
    point = Point { x: i32(i * stride % count * ticks / count), y: i32(i * ticks / count) }
    if sample(ground, paving, point).stone > 0 { on_stone += 1 }
  }

  F64(on_stone) / F64(count)
}

// Square stones with joints as wide as themselves would cover a quarter of it.
test "on a tile that's eleven stones across, those of one size show on over a tenth of it" (
  pattern: Pattern,
  length: StoneSize,
  width: StoneSize,
  joint: u8,
  seed: Int,
) {
  for gap in [Int(joint), min(length, width)] {
    stones = "--pattern {pattern.name} --length {length} --width {width} --joint {gap}"
    options = "{stones} --tile {11 * (max(length, width) + gap)} --pixels 50 --seed={seed}"
    design = cli.parse<Design>("lay", options.words().list()) catch _ {
      expect gap > min(length, width)
      continue
    }

    expect share_of_stone(design) > 0.1
  }
}

type ShortSize = Int where 10 <= it <= 40
type LongSize = Int where 10 <= it <= 5000

// The smallest tiles and the widest joints leave the least stone.
test "stones of any shape and mix are refused, or cover over a twentieth of the street" (
  pattern: Pattern,
  short: (ShortSize, ShortSize?),
  long: (LongSize, LongSize?),
  is_turned: Bool,
  room: u8,
  seed: Int,
) {
  sizes = [short, long].map(((a, b)) => Span { low: min(a, b else a), high: max(a, b else a) })
  (length, width) = if is_turned { (sizes[0], sizes[1]) } else { (sizes[1], sizes[0]) }
  joint = min(length.low, width.low)
  smallest = 5 * (max(length.high, width.high) + joint)
  stones = "--pattern {pattern.name} --length {length} --width {width} --joint {joint}"
  options = "{stones} --tile {smallest + smallest * room / 1000} --seed={seed}"
  design = cli.parse<Design>("lay", options.words().list()) catch _ {
    expect sizes[1].low + sizes[1].high > 30 * (sizes[0].low + sizes[0].high)
    return
  }

  expect share_of_stone(design) > 0.05
}

// Of the streets that were searched, these two have the least stone among square and thin shapes.
test "the barest streets that are known have over a twentieth of stone" {
  (tile_mm, longest, seed) = each((106, 10, 170), (3044, 590, 41))
  (length, width) = (Span { low: 10, high: longest }, Span { low: 10, high: 10 })
  expect share_of_stone(Design { pattern: :fans, tile_mm, length, width, joint: 10, seed }) > 0.05
}

// With these seeds, nearly all 50 rows of pixels lie in joints. Of 500 by 500, 39% are on stone.
test "stones show on the ground even if it has as many courses as rows of pixels" {
  (length, width) = (Span { low: 80, high: 80 }, Span { low: 10, high: 10 })
  design = Design { tile_mm: 990, pixels: 50, length, width, joint: 10, seed: each(2, 31) }
  expect share_of_stone(design).is_near(0.39, 0.03)
}

// The tile is large enough to hold many patches of moss.
test "moss hides about the chosen share of the sand, whatever the stones' sizes" (
  length: StoneSize,
  width: StoneSize,
  moss: Percent,
  seed: Int,
) {
  design = Design {
    tile_mm: 20_000,
    pixels: 16_384,
    length: Span { low: length, high: 200 },
    width: Span { low: width, high: 200 },
    track_depth: 0,
    moss,
    seed,
  }

  ground = Ground(design, paving.fit([], design.tile(), 0))
  var hidden: F32 = 0
  for i in 0..2500 {
    point = Point { x: i32(i % 50 * ticks / 50), y: i32(i / 50 * ticks / 50) }
    hidden += ground.at(point, none).moss
  }

  expect (100 * hidden / 2500).is_near(F32(moss), 20)
}
