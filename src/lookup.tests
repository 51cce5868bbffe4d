type Square { center: Point, reach: Reach }
type CellsAcross = Int where 1 <= it <= 12

// Stones that only come close have to be found too, or the joint between them could be too narrow.
test "the stones around one include all whose squares touch its own, once each and in order" (
  squares: List<Square>,
  across: CellsAcross,
) {
  stones = squares.map(square => {
    Stone { center: square.center, reach: square.reach, cuts: [], corners: [] }
  })

  var lookup = Lookup(ticks / across)
  for number, stone in stones {
    found = lookup.around(stone)
    expect found == Set.of(found).keys().sorted()
    for earlier, other in stones[..number] {
      apart = other.center.offset_to(stone.center)
      if max(apart.x.abs(), apart.y.abs()) <= other.reach + stone.reach {
        expect found.has(earlier)
      }
    }

    lookup.add(number, stone)
  }
}

test "a stone on the tile's corner is found in all four corners, and not in the middle" {
  var lookup = Lookup(ticks / 10)
  lookup.add(7, Stone { center: Point { x: 0, y: 0 }, reach: 100, cuts: [], corners: [] })
  expect lookup.at(Point { x: each(50, ticks - 50), y: each(50, ticks - 50) }) == [7]
  expect lookup.at(Point { x: ticks / 2, y: 0 }) == []
}
