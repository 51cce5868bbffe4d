import shading { vec2 }
import ./blanks { meter, rectangle }

// A slow model of `Paving.owner`, which asks every stone in turn.
pub fn search_for_owner(paving: Paving, point: Point) -> Int? {
  paving.stones.find_where(stone => stone.covers(point))
}

// The numbers of all the stones that cover a place.
fn Paving.at_mm(self, x: F32, y: F32) -> List<Int> {
  var found = List<Int>()
  for number, stone in @stones {
    if stone.covers(meter.point_at(vec2(x, y))) { found.push(number) }
  }

  found
}

test "a lone stone is its blank less half a joint" {
  paving = fit([rectangle(100, 100, left: 100, top: 100)], meter, 10)
  expect paving.at_mm(105.1, 105.1) == [0] and paving.at_mm(194.9, 194.9) == [0]
  expect paving.at_mm(104.9, 150) == [] and paving.at_mm(150, 195.1) == []
}

test "a stone on the tile's corner lies in all four corners" {
  paving = fit([rectangle(100, 100, left: 950, top: -50)], meter, 10)
  expect paving.at_mm(each(0, 44, 956, 999), each(0, 44, 956, 999)) == [0]
  expect paving.at_mm(46, 0) == [] and paving.at_mm(0, 954) == []
}

test "blanks that overlap across the edge give way equally, and leave a joint" {
  paving = fit([rectangle(100, 100, left: 930), rectangle(100, 100, left: 10)], meter, 10)
  expect paving.at_mm(14.9, 50) == [0] and paving.at_mm(25.1, 50) == [1]
  expect paving.at_mm(each(15.1, 20, 24.9), 50) == []
}

test "two blanks in the same place share it, even with no joint" {
  paving = fit([rectangle(100, 100), rectangle(100, 100)], meter, 0)
  expect paving.at_mm(50, 50).size == 1
  expect (paving.at_mm(10, 10) + paving.at_mm(90, 90)).sorted() == [0, 1]
}

test "a row of pixels shows one stone at both of its ends" {
  paving =
    fit([rectangle(100, 100, left: 400), rectangle(100, 100, left: 950, top: -50)], meter, 20)
  owners = paving.owners(meter, 2)
  expect owners.count(owner => owner == 0) == 8 and owners.count(owner => owner == 1) == 8
  expect owners[0] == 1 and owners[99] == 1 and owners[45] == 0 and owners[40] is none
}
