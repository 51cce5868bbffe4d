import ./landscapes { ridges }

test "two valleys meet at the lower of their ridges, which is over the edge" {
  found = find(ridges([2, 9, 9, 1, 5]))
  expect found.all.map(basin => basin.capacity) == [5 * (5 - 1), 5 * (5 - 2), 0]
  expect found.pit_of[..5] == [1, 1, 0, 0, 0]
  expect found.all[2].saddle == Saddle { basins: [0, 1], pits: [0, 1] }
}

test "every pixel leads to a pit, and the pits join into one basin" (cells: [u16; 25]) {
  found = find(Grid { side: 5, cells: copy cells[..] })
  expect found.pit_of.all(pit => found.all[pit].saddle is none)
  expect found.all.size == 2 * found.all.count(basin => basin.saddle is none) - 1
  expect found.lowest_first.map(pixel => cells[pixel]) == cells.sorted()
}
