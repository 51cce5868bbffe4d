// The square that repeats, and the three ways to name a place on it: millimeters for the artist,
// pixels for the pictures, and ticks, in which stones are fitted with exact arithmetic.
import shading { Vec2, vec2 }

// The tile's side in ticks, whatever its size in millimeters or pixels.
pub const ticks = 4_194_304

pub type Side = Int where 100 <= it <= 100_000, "must be from 100 to 100000"

// The upper limit is the largest texture that graphics cards take.
pub type Pixels = Int where 1 <= it <= 16_384, "must be from 1 to 16384"

pub data Tile { mm: Side, pixels: Pixels }

// A place on the endless street, in ticks. x runs across the street and y along it.
pub data Point { x: i32, y: i32 }

// Whether two places are the same spot, on any two tiles.
pub spec fn Point.repeats(self, other: Point) -> Bool {
  (Int(other.x) - @x).floor_mod(ticks) == 0 and (Int(other.y) - @y).floor_mod(ticks) == 0
}

pub type Step = Int where -ticks / 2 <= it < ticks / 2

// The shortest way from one place to another, which may lead over the tile's edge.
pub data Offset { x: Step, y: Step }

pub fn step_between(from: i32, to: i32) -> Step {
  claim (from + result - to).floor_mod(ticks) == 0

  (Int(to) - from + ticks / 2).floor_mod(ticks) - ticks / 2
}

pub fn Point.offset_to(self, to: Point) -> Offset {
  Offset { x: step_between(@x, to.x), y: step_between(@y, to.y) }
}

// Where the middle of a column or a row of pixels is, in ticks.
pub fn Tile.middle_of(self, index: Int) -> i32 {
  require 0 <= index < @pixels

  // Pixels are evenly spaced, to within a tick, and so are the last one and the next tile's first.
  claim 0 <= index * ticks + ticks / 2 - result * @pixels < @pixels

  i32((2 * index + 1) * (ticks / 2) / @pixels)
}

pub fn Tile.pixel(self, column: Int, row: Int) -> Point {
  Point { x: @middle_of(column), y: @middle_of(row) }
}

pub fn Tile.mm_per_pixel(self) -> F32 { F32(@mm) / F32(@pixels) }

pub fn Tile.mm_per_tick(self) -> F32 { F32(@mm) / F32(ticks) }

// Rounds a length in millimeters to ticks.
pub fn Tile.to_ticks(self, mm: F32) -> i32 {
  rounded = (mm / @mm_per_tick()).round().to_int() else panic("a length is finite")
  i32(rounded)
}

pub fn Tile.point_at(self, mm: Vec2) -> Point { Point { x: @to_ticks(mm.x), y: @to_ticks(mm.y) } }

pub fn Tile.offset_mm(self, offset: Offset) -> Vec2 {
  claim result.x.abs() <= 100_000 and result.y.abs() <= 100_000

  vec2(F32(offset.x), F32(offset.y)).scale(@mm_per_tick())
}

test "the shortest way may lead over the edge" {
  expect step_between(10, 30) == 20
  expect step_between(ticks - 10, 30) == 40
  expect step_between(30, ticks - 10) == -40
}
