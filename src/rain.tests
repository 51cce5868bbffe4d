import random
import ./landscapes { first_row, ridges }
import ./seams { moved }

// The depths along one row of a landscape whose rows are all the same.
fn depths_across(row: [u16], rainfall: Size, drying: u16 = 0) -> List<u16> {
  first_row(fall(ridges(row), rainfall, drying))
}

test "rain fills its own pit, then spills to the next, and then the two rise as one" {
  land: [u16; 6] = [900, 400, 500, 0, 910, 950]
  expect depths_across(land, 0) == [0, 0, 0, 0, 0, 0]
  expect depths_across(land, 10) == [0, 30, 0, 30, 0, 0]
  expect depths_across(land, 50) == [0, 100, 0, 200, 0, 0]
  expect depths_across(land, 150) == [0, 200, 100, 600, 0, 0]
}

test "what spills stops in the first pit that it comes to" {
  // The pit at 700 holds 10 of its 80. The rest goes to the pit at 300, and not to the deeper one.
  expect depths_across([900, 700, 710, 300, 600, 0, 950, 990], 40) == [0, 10, 0, 190, 0, 120, 0, 0]
}

test "drying lowers every pool alike, and shallow ones vanish" {
  expect depths_across([900, 400, 500, 0, 910, 950], 50, drying: 120) == [0, 0, 0, 80, 0, 0]
}

test "a puddle lies across the tile's edge" {
  expect depths_across([10, 500, 900, 500, 0], 22) == [50, 0, 0, 0, 60]
}

test "flat ground is evenly wet, up to the curb" {
  expect depths_across([7, 7, 7], 5) == [5, 5, 5]
  expect depths_across([60_000], 1_000_000) == [5535]
}

// Few heights, so that there are many ties and flats.
type Terrace = Int where 0 <= it <= 5

test "no rain is made, and only rounding loses any" (land: [Terrace; 49], rainfall: u8) {
  heights = Grid { side: 7, cells: land.map(terrace => u16(terrace * 100)) }
  total = fall(heights, rainfall).cells.sum(depth => Int(depth))
  expect 49 * (Int(rainfall) - 1) < total <= 49 * Int(rainfall)
}

test "more rain makes no puddle shallower" (land: [u8; 49], rainfall: u8, more: u8) {
  heights = Grid { side: 7, cells: land.map(height => u16(height) * 10) }
  after = fall(heights, Int(rainfall) + more)
  for pixel, depth in fall(heights, rainfall).cells { expect depth <= after.cells[pixel] }
}

// No two heights are equal, since a tie between two ways down goes by the pixels' order.
test "puddles are the same wherever the tile's edges are" (seed: Int, rainfall: u8, x: u8, y: u8) {
  var rng = random.new(seed), cells = List.filled_by(49, i => u16(20 * i))
  rng.shuffle(edit cells)
  heights = Grid { side: 7, cells }
  expect fall(moved(heights, x, y), rainfall) == moved(fall(heights, rainfall), x, y)
}

// The heights are 1000 apart, so even all 49 pixels' rain stays on a pit's own pixel.
test "light rain ends where the steepest way down from each pixel does" (seed: Int) {
  var rng = random.new(seed), cells = List.filled_by(49, i => u16(1000 * i))
  rng.shuffle(edit cells)
  var expected = List.filled(49, u16(0))
  for start in 0..49 {
    var at: Int = start
    for _ in 0..49 {
      around = List.filled_by(9, i => (at / 7 + i / 3 + 6) % 7 * 7 + (at % 7 + i % 3 + 6) % 7)
      at = around.min_by(pixel => cells[pixel]) else panic("a pixel has neighbors")
    }

    expected[at] += 20
  }

  expect fall(Grid { side: 7, cells }, 20).cells == expected
}
