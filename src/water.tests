import ./landscapes { first_row, ridges }

fn square(cells: [u16; 9]) -> Grid<u16> { Grid { side: 3, cells: copy cells[..] } }

test "the check refuses a heap of water, a sloping puddle and a leak over a corner of the tile" {
  bowl = square([0, 2, 9, 9, 9, 9, 9, 9, 9])
  expect is_at_rest(bowl, square([5, 3, 0, 0, 0, 0, 0, 0, 0]))
  expect is_at_rest(bowl, square([9, 7, 0, 0, 0, 0, 0, 0, 0]))
  expect not is_at_rest(bowl, square([10, 8, 0, 0, 0, 0, 0, 0, 0]))
  expect not is_at_rest(bowl, square([5, 4, 0, 0, 0, 0, 0, 0, 0]))
  expect not is_at_rest(square([0, 9, 9, 9, 9, 9, 9, 9, 4]), square([5, 0, 0, 0, 0, 0, 0, 0, 0]))
}

type Side = Int where 1 <= it <= 8

// A small `unit` of height gives ties and flats, and a large one reaches the curb.
test "rain comes to rest on any ground" (side: Side, land: [u8; 64], unit: u8, rainfall: u16) {
  cells = land[..side * side].map(height => u16(height) * (u16(unit) + 2))
  for (amount, drying) in [(rainfall, 0), (rainfall % 100, 0), (rainfall % 100, 30)] {
    terrain = Terrain.after_rain(Grid { side, cells }, amount, u16(drying))
    expect is_at_rest(terrain.heights, terrain.depths)
  }
}

// The depths along one row of a landscape whose rows are all the same.
fn limited_across(row: [u16], rainfall: Size, limit: u16) -> List<u16> {
  first_row(Terrain.after_rain(ridges(row), rainfall).no_deeper_than(limit).depths)
}

test "a puddle that's too deep sinks as a whole, even across the tile's edge" {
  land: [u16; 5] = [10, 500, 900, 500, 0]
  expect limited_across(land, 22, limit: 60) == [50, 0, 0, 0, 60]
  expect limited_across(land, 22, limit: 59) == [49, 0, 0, 0, 59]
  expect limited_across(land, 22, limit: 4) == [0, 0, 0, 0, 4]
  expect limited_across(land, 22, limit: 0) == [0, 0, 0, 0, 0]
}

test "a shallow puddle neither sinks with a deep one nor gets its water" {
  expect limited_across([900, 400, 500, 0, 910, 950], 50, limit: 120) == [0, 100, 0, 120, 0, 0]
}

test "a hollow that's cut off as a puddle sinks stays full, unless it's too deep itself" {
  land: [u16; 8] = [900, 0, 300, 250, 500, 200, 600, 590]
  expect limited_across(land, 1000, limit: 100) == [0, 100, 0, 50, 0, 100, 0, 10]
  expect limited_across(land, 1000, limit: 300) == [0, 300, 0, 50, 0, 300, 0, 10]
  expect limited_across(land, 1000, limit: 400) == [0, 400, 100, 150, 0, 300, 0, 10]
}

test "water on flat ground sinks to the limit, even from the curb" {
  expect limited_across([7, 7, 7], 50, limit: 20) == [20, 20, 20]
  expect limited_across([0], 1_000_000, limit: 65_000) == [65_000]
}

// A slow model, which takes away any water that breaks a rule, until none does.
fn skimmed(terrain: Terrain, limit: u16) -> Grid<u16> {
  (heights, side) = (terrain.heights, terrain.heights.side)
  var depths = terrain.depths
  loop {
    cells = List.filled_by(side * side, pixel => {
      var depth = Int(min(depths.cells[pixel], limit))
      for i in 0..9 {
        (x, y) = (pixel % side + i % 3 - 1, pixel / side + i / 3 - 1)
        depth = min(depth, Int(heights.at(x, y)) + depths.at(x, y) - heights.cells[pixel])
      }

      u16(max(depth, 0))
    })

    if cells == depths.cells { return depths }
    depths = Grid { side, cells }
  }
}

test "a limit leaves the water that a slow model does, on any ground" (
  side: Side,
  land: [u8; 64],
  unit: u8,
  rainfall: u16,
  share: u8,
) {
  // With only four heights, there are many ties.
  for levels in [4, 256] {
    cells = land[..side * side].map(height => u16(height % levels * (Int(unit) + 2)))
    wet = Terrain.after_rain(Grid { side, cells }, rainfall, drying: 3)
    deepest = wet.depths.cells.max() else panic("a grid has a pixel")
    for limit in [0, u16(Int(deepest) * share / 256), deepest / 8, u16(share), deepest] {
      limited = wet.no_deeper_than(limit)
      expect limited.heights == wet.heights and limited.depths == skimmed(wet, limit)
    }
  }
}
