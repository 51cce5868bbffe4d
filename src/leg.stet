// The straight legs of a path, and the pixels that a wheel steps through along each.
import ./tile { Pixels, Side }
import ./waypoint { Pixel, Waypoint }

// A straight line from one pixel to another.
pub data Leg {
  from: Pixel,
  across: Int,
  down: Int,
  is_sideways: Bool,  // it crosses more columns than rows
  steps: Int,
  length: F64,  // in millimeters
  stride: F64,  // each step's length
} where steps > 0

fn Leg.new(from: Pixel, to: Pixel, side: Pixels, tile_mm: Side) -> Leg {
  require from != to

  (across, down) = (to.0 - from.0, to.1 - from.1)
  steps = max(across.abs(), down.abs())
  length = F64(across).hypot(F64(down)) * F64(tile_mm) / F64(side)

  // Unlike `length / steps`, this rounds alike for all legs of one direction.
  slope = F64(min(across.abs(), down.abs())) / F64(steps)
  stride = slope.hypot(1) * F64(tile_mm) / F64(side)
  Leg { from, across, down, is_sideways: across.abs() > down.abs(), steps, length, stride }
}

pub fn Leg.to(self) -> Pixel { (@from.0 + @across, @from.1 + @down) }

// The legs from each waypoint's pixel to the next one's, leaving out any that stays in its pixel.
pub fn legs_along(path: [Waypoint], side: Pixels, tile_mm: Side) -> List<Leg> {
  require path.size > 0

  spec start = path[0].pixel(side, tile_mm)
  claim every point in path {
    point.pixel(side, tile_mm) == start
      or any leg in result { leg.to() == point.pixel(side, tile_mm) }
  }

  claim if result.size > 0 {
    result[0].from == start
      and result[result.size - 1].to() == path[path.size - 1].pixel(side, tile_mm)
  }

  var legs = List<Leg>(), from = path[0].pixel(side, tile_mm)
  for next in 1..path.size {
    to = path[next].pixel(side, tile_mm)
    if to != from { legs.push(Leg(from, to, side, tile_mm)) }
    from = to
  }

  legs
}

// Each step's pixel touches the one before. Before step 0 and after its last, the leg repeats.
pub fn Leg.pixel_at(self, step: Int) -> Pixel {
  claim result.0 == @from.0 + part_of(@across, step, @steps)
  claim result.1 == @from.1 + part_of(@down, step, @steps)
  claim if step == 0 { result == @from }
  claim if step == @steps { result == @to() }

  (@from.0 + part_of(@across, step, @steps), @from.1 + part_of(@down, step, @steps))
}

// In millimeters from the leg's start.
pub fn Leg.distance_at(self, step: Int) -> F64 { @length * F64(step) / F64(@steps) }

// The nearest whole number to `step / steps` of `whole`.
fn part_of(whole: Int, step: Int, steps: Int) -> Int {
  require steps > 0

  claim if step == 0 { result == 0 }
  claim if step == steps { result == whole }

  (2 * whole * step + steps).floor_div(2 * steps)
}
