fn square(cells: [u16; 9]) -> Grid<u16> { Grid { side: 3, cells: copy cells[..] } }

test "the check refuses a heap of water, a sloping puddle and a leak over a corner of the tile" {
  bowl = square([0, 2, 9, 9, 9, 9, 9, 9, 9])
  expect is_at_rest(bowl, square([5, 3, 0, 0, 0, 0, 0, 0, 0]))
  expect is_at_rest(bowl, square([9, 7, 0, 0, 0, 0, 0, 0, 0]))
  expect not is_at_rest(bowl, square([10, 8, 0, 0, 0, 0, 0, 0, 0]))
  expect not is_at_rest(bowl, square([5, 4, 0, 0, 0, 0, 0, 0, 0]))
  expect not is_at_rest(square([0, 9, 9, 9, 9, 9, 9, 9, 4]), square([5, 0, 0, 0, 0, 0, 0, 0, 0]))
}

type Side = Int where 1 <= it <= 8

// A small `unit` of height gives ties and flats, and a large one reaches the curb.
test "rain comes to rest on any ground" (side: Side, land: [u8; 64], unit: u8, rainfall: u16) {
  cells = land[..side * side].map(height => u16(height) * (u16(unit) + 2))
  for (amount, drying) in [(rainfall, 0), (rainfall % 100, 0), (rainfall % 100, 30)] {
    terrain = Terrain.after_rain(Grid { side, cells }, amount, u16(drying))
    expect is_at_rest(terrain.heights, terrain.depths)
  }
}
