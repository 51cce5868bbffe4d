// Fits stones together. A pattern proposes blanks, and each is trimmed against its neighbors here,
// so no pattern has to be exact for the stones to stay apart.
import shading { Vec2 }
import ./lookup { Lookup }
import ./stone { Blank, Cut, Stone, extent, side_normals }
import ./tile { Point, Tile, ticks }

pub type Paving { pub readonly stones: List<Stone>, lookup: Lookup }
  // Stones never overlap, on this tile or across its edges.
  claim every i in 0..@stones.size {
    every j in 0..i { are_apart(@stones[j], @stones[i]) }
  }
  claim every number, stone in @stones { is_listed(@lookup, number, stone) }

spec fn is_listed(lookup: Lookup, number: Int, stone: Stone) -> Bool {
  every point: Point {
    if stone.covers(point) { lookup.lists(point, number) }
  }
}

spec fn are_apart(a: Stone, b: Stone) -> Bool {
  every point: Point { not (a.covers(point) and b.covers(point)) }
}

spec fn is_within(part: Stone, whole: Stone) -> Bool {
  every point: Point {
    if part.covers(point) { whole.covers(point) }
  }
}

// Makes a stone of each blank, with joints at least `joint` millimeters wide between them.
pub fn fit(blanks: [Blank], tile: Tile, joint: F32) -> Paving {
  claim result.stones.size == blanks.size

  stones = blanks.map(blank => Stone.of(blank, tile, joint))
  var paving = Paving { stones: [], lookup: Lookup.sized_for(stones) }
  for stone in take stones { paving.lay(stone, tile, joint) }
  paving
}

// The number of the stone at each pixel of a row, or none in a joint.
pub fn Paving.owners(self, tile: Tile, row: Int) -> List<Int?> {
  require 0 <= row < tile.pixels

  claim result.size == tile.pixels
  claim every column, owner in result {
    every number, stone in @stones { (owner == number) == stone.covers(tile.pixel(column, row)) }
  }

  List.filled_by(tile.pixels, column => @owner(tile.pixel(column, row)))
}

fn Paving.owner(self, point: Point) -> Int? {
  claim every number, stone in @stones { (result == number) == stone.covers(point) }

  for number in @lookup.at(point) {
    if @stones[number].covers(point) { return number }
  }

  none
}

fn Paving.lay(edit self, take stone: Stone, tile: Tile, joint: F32) {
  claim @stones.size == (old @stones).size + 1

  for i in @lookup.around(stone) {
    // Trimming only takes stone away, so stones that were apart stay apart.
    invariant every j in 0..@stones.size { is_within(@stones[j], (old @stones)[j]) }

    trim_apart(edit @stones[i], edit stone, tile, joint)
  }

  @lookup.add(@stones.size, stone)
  @stones.push(stone)
}

// If two stones could touch, cuts a joint between them.
fn trim_apart(edit a: Stone, edit b: Stone, tile: Tile, joint: F32) {
  claim are_apart(a, b)
  claim is_within(a, old a) and is_within(b, old b)

  apart = a.center.offset_to(b.center)
  if max(apart.x.abs(), apart.y.abs()) > a.reach + b.reach { return }

  (normal, distance) = dividing_line(a.corners, b.corners, tile.offset_mm(apart))
  cut = Cut.at(tile, normal, distance - joint / 2)
  facing = cut.facing(apart, Size(tile.to_ticks(joint)))
  a.cuts.push(cut)
  b.cuts.push(facing)
  prove every point: Point { not (a.covers(point) and b.covers(point)) } by {
    facing_cuts_divide(a, b, cut, facing, point)
  }
}

proof fn facing_cuts_divide(a: Stone, b: Stone, cut: Cut, facing: Cut, point: Point) {
  require a.cuts.has(cut) and b.cuts.has(facing)
  require facing.normal_x == -cut.normal_x and facing.normal_y == -cut.normal_y
  require cut.limit + facing.limit < cut.along(a.center.offset_to(b.center))

  claim not (a.covers(point) and b.covers(point))

  if a.covers(point) and b.covers(point) {
    from_a = a.center.offset_to(point)
    from_b = b.center.offset_to(point)
    apart = a.center.offset_to(b.center)

    // The stones are too small to meet the long way around the tile.
    prove from_a.x == apart.x + from_b.x and from_a.y == apart.y + from_b.y
  }
}

// Finds the line between two blanks that takes least from them, as a direction and a distance from
// the first one's center. It's parallel to a side of one of them, and takes as much from each.
fn dividing_line(first: [Vec2], second: [Vec2], apart: Vec2) -> (Vec2, F32) {
  normals = side_normals(first) + side_normals(second).map(normal => -normal)
  normal = normals.max_by(each => apart.dot(each) - extent(first, each) - extent(second, -each))
    else panic("a blank has sides")
  (normal, (extent(first, normal) + apart.dot(normal) - extent(second, -normal)) / 2)
}
