// Smooth noise that repeats with the tile. The library's noise doesn't, and would leave a seam.
part proofs/noise

import math { tau }
import random { Rng }
import shading { Vec2, mix, smoothstep, vec2 }
import splitmix
import ./tile { Point, Tile, ticks }

const gradients: List<Vec2> = List.filled_by(16, i => {
  angle = F32(tau) * (F32(i) + 0.5) / 16
  vec2(angle.cos(), angle.sin()).scale(1.41)
})

pub type Noise {
  cells: Int where 1 <= it <= ticks,  // along each side of the tile
  shift: Point,
  salt: u64,
  strength: F32,
}
  claim 0 <= @strength <= 1.0001

// Noise whose bumps are about `size` millimeters apart.
pub fn Noise.new(tile: Tile, size: F32, edit rng: Rng) -> Noise {
  wanted = (F32(tile.mm) / size).round().to_int() else panic("a bump has a size")
  Noise {
    cells: max(wanted, 2),
    shift: Point { x: i32(rng.below(ticks)), y: i32(rng.below(ticks)) },
    salt: rng.next(),
    // Bumps that are smaller than a pixel would only show as static.
    strength: smoothstep(0.3, 1.5, size / tile.mm_per_pixel()),
  }
}

// A value from -1 to 1, and mostly from -0.5 to 0.5. Each `variant` is an unrelated pattern, so
// that one stone's markings don't run on into the next.
pub fn Noise.at(self, point: Point, variant: u64 = 0) -> F32 {
  claim -1 <= result <= 1

  (left, right, x) = @locate(Int(point.x) + @shift.x)
  (top, bottom, y) = @locate(Int(point.y) + @shift.y)
  salt = @salt +% variant
  upper = along_row(salt, left, right, top, x, y)
  lower = along_row(salt, left, right, bottom, x, y - 1)
  proof easing_stays_low(upper, lower, y, 0.7485)
  @strength * mix(upper, lower, ease(y))
}

pub proof fn noise_repeats(noise: Noise, here: Point, there: Point) {
  require here.repeats(there)

  claim every variant: u64 { identical(noise.at(here, variant), noise.at(there, variant)) }

  // The two places have the same column of the lattice.
  prove (Int(here.x) + noise.shift.x).floor_mod(ticks)
    == (Int(there.x) + noise.shift.x).floor_mod(ticks)

  // And they have the same row.
  prove (Int(here.y) + noise.shift.y).floor_mod(ticks)
    == (Int(there.y) + noise.shift.y).floor_mod(ticks)
}

// The lattice lines on either side of a coordinate, and how far it is from one to the other.
fn Noise.locate(self, coordinate: Int) -> (u64, u64, F32) {
  // The last cell ends on the first line, which is why there's no seam.
  claim result.0 < @cells and result.1 == (result.0 + 1) % @cells
  claim 0 <= result.2 <= 1

  scaled = coordinate.floor_mod(ticks) * @cells
  line = scaled / ticks
  next = if line + 1 == @cells { 0 } else { line + 1 }
  (u64(line), u64(next), F32(scaled % ticks) / F32(ticks))
}

// Blends the slopes of two corners of a cell.
fn along_row(salt: u64, left: u64, right: u64, row: u64, x: F32, y: F32) -> F32 {
  proved require 0 <= x <= 1 and -1 <= y <= 1
  claim result.abs() <= 0.7485 + y * y

  (first, second) = (slope(salt, left, row, x, y), slope(salt, right, row, x - 1, y))
  proof easing_stays_low(first, second, x, 0.4975 + y * y)
  mix(first, second, ease(x))
}

fn slope(salt: u64, column: u64, row: u64, x: F32, y: F32) -> F32 {
  proved require -1 <= x <= 1 and -1 <= y <= 1
  claim result.abs() <= 0.4974 + y * y + x * x

  hash = splitmix.mix(salt +% ((row <<% 32) | column))
  gradient = gradients[Int(hash % 16)]
  proof gradient_is_short(Int(hash % 16))
  proof slope_stays_low(gradient, x, y)
  gradient.dot(vec2(x, y))
}

fn ease(t: F32) -> F32 { t * t * t * (t * (t * 6 - 15) + 10) }

test "noise repeats with the tile, stays in range, and never jumps" {
  var rng = random.new(each(0..4))
  noise = Noise(Tile { mm: 1000, pixels: 100 }, 130, edit rng)
  var highest: F32 = 0
  for step in -1024..1024 {
    (x, y) = (i32(step * 4096), i32(step * 3001))
    value = noise.at(Point { x, y })
    expect value == noise.at(Point { x: x + ticks, y: y - ticks })
    expect (value - noise.at(Point { x: x + 4096, y: y + 3001 })).abs() < 0.04
    highest = max(highest, value.abs())
  }

  expect 0.3 < highest <= 1
}
