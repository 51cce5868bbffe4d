import shading { vec2 }

const meter = Tile { mm: 1000, pixels: 100 }

fn square(left: F32, top: F32, side: F32) -> Blank {
  (right, bottom) = (left + side, top + side)
  Blank { corners: [vec2(left, top), vec2(right, top), vec2(right, bottom), vec2(left, bottom)] }
}

// A slow model of `Paving.owner`, which asks every stone in turn.
pub fn search_for_owner(paving: Paving, point: Point) -> Int? {
  paving.stones.find_where(stone => stone.covers(point))
}

// The numbers of all the stones that cover a place.
fn Paving.at_mm(self, x: F32, y: F32) -> List<Int> {
  var found = List<Int>()
  for number, stone in @stones {
    if stone.covers(meter.point_at(vec2(x, y))) { found.push(number) }
  }

  found
}

test "a lone stone is its blank less half a joint" {
  paving = fit([square(100, 100, 100)], meter, 10)
  expect paving.at_mm(105.1, 105.1) == [0] and paving.at_mm(194.9, 194.9) == [0]
  expect paving.at_mm(104.9, 150) == [] and paving.at_mm(150, 195.1) == []
}

test "a stone on the tile's corner lies in all four corners" {
  paving = fit([square(950, -50, 100)], meter, 10)
  expect paving.at_mm(each(0, 44, 956, 999), each(0, 44, 956, 999)) == [0]
  expect paving.at_mm(46, 0) == [] and paving.at_mm(0, 954) == []
}

test "blanks that overlap across the edge give way equally, and leave a joint" {
  paving = fit([square(930, 0, 100), square(10, 0, 100)], meter, 10)
  expect paving.at_mm(14.9, 50) == [0] and paving.at_mm(25.1, 50) == [1]
  expect paving.at_mm(each(15.1, 20, 24.9), 50) == []
}

test "two blanks in the same place share it, even with no joint" {
  paving = fit([square(0, 0, 100), square(0, 0, 100)], meter, 0)
  expect paving.at_mm(50, 50).size == 1
  expect (paving.at_mm(10, 10) + paving.at_mm(90, 90)).sorted() == [0, 1]
}

test "a row of pixels shows one stone at both of its ends" {
  paving = fit([square(400, 0, 100), square(950, -50, 100)], meter, 20)
  owners = paving.owners(meter, 2)
  expect owners.count(owner => owner == 0) == 8 and owners.count(owner => owner == 1) == 8
  expect owners[0] == 1 and owners[99] == 1 and owners[45] == 0 and owners[40] is none
}
