// A tile and blanks of round sizes, for the tests of fitting and shaping stones.
import shading { vec2 }
import ./stone { Blank }
import ./tile { Tile }

pub const meter = Tile { mm: 1000, pixels: 100 }

pub fn rectangle(length: F32, width: F32, left: F32 = 0, top: F32 = 0) -> Blank {
  (right, bottom) = (left + length, top + width)
  Blank { corners: [vec2(left, top), vec2(right, top), vec2(right, bottom), vec2(left, bottom)] }
}
