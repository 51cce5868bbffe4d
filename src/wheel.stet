// Rests a wheel's rim on the bumps of a path, which may cross any number of tiles.
import ./bump { Bump, bump_along, bump_at, trace }
import ./grid { Grid }
import ./leg { legs_along }
import ./tile { Side }
import ./tire { Tire, spread_of }
import ./waypoint { Waypoint }

pub type Radius = Int where 0 <= it <= 100_000, "must be from 0 to 100000"

// All the ground that a wheel of one radius feels on a ride. Its axle passes over
// `felt[start..end]`.
pub type Profile {
  radius: Radius,
  pub readonly felt: List<Bump>,
  strides: List<F64>,  // from each bump to the next, in millimeters
  highest: u16,        // of the crests, in micrometers
  start: Size,
  end: Size,
} where start < end <= felt.size, strides.size == felt.size - 1

// The bumps that the axle passes over, one for each step of the ride.
pub fn Profile.ridden(self) -> [Bump] { @felt[@start..@end] }

// A path's bumps, and those that a wheel reaches beyond its ends. There the first leg is repeated
// backward and the last one forward.
pub fn feel(
  heights: Grid<u16>,
  tile_mm: Side,
  path: [Waypoint],
  radius: Radius,
  tire: Tire = 0,
) -> Profile {
  require path.size > 0

  // The wheel starts at the first waypoint, passes through them all, and ends at the last.
  claim result.ridden()[0].is_at(path[0], heights.side, tile_mm)
  claim every point in path {
    any bump in result.ridden() { bump.is_at(point, heights.side, tile_mm) }
  }

  claim result.ridden()[result.ridden().size - 1].is_at(path[path.size - 1], heights.side, tile_mm)

  // The ride is the path's own bumps, however far the wheel reaches beyond them.
  spec all_legs = legs_along(path, heights.side, tile_mm)
  claim if all_legs.is_empty() {
    result.ridden().size == 1
  } else {
    identical(result.ridden(), trace(heights, all_legs, spread_of(tire, heights.side, tile_mm))[..])
  }

  claim every bump in result.felt { bump.is_on(heights) }
  claim every bump in result.felt {
    bump.has_crest_within(spread_of(tire, heights.side, tile_mm), heights)
  }

  legs = legs_along(path, heights.side, tile_mm)
  spread = spread_of(tire, heights.side, tile_mm)

  // With no leg, there's no way for the tire to lie, and nothing to carry on.
  if legs.is_empty() {
    only = bump_at(heights, path[0].pixel(heights.side, tile_mm), 0)
    prove only.crest == heights.at(only.column + 0, only.row)
    prove only.has_crest_within(spread, heights)
    return Profile { radius, felt: [only], strides: [], highest: only.crest, start: 0, end: 1 }
  }

  var felt = trace(heights, legs, spread)
  ridden = felt.size
  (first, last) = (legs[0], legs[legs.size - 1])
  (behind, ahead) = (steps_felt(radius, first.stride), steps_felt(radius, last.stride))
  last_began = felt[ridden - 1].distance - last.length
  before = List.filled_by(behind, i => bump_along(heights, first, i - behind, 0, spread))
  felt.replace_range(0, 0, before)
  felt.append(
    List.filled_by(ahead, i => bump_along(heights, last, last.steps + 1 + i, last_began, spread))
  )

  var strides = List.filled(behind, first.stride)
  for leg in legs { strides.grow_by(leg.steps, leg.stride) }
  strides.grow_by(ahead, last.stride)

  var highest = felt[0].crest
  for bump in felt { highest = max(highest, bump.crest) }
  Profile { radius, felt, strides, highest, start: behind, end: behind + ridden }
}

// How many steps of one length a wheel reaches from its axle.
fn steps_felt(radius: Radius, stride: F64) -> Size {
  var steps: Size = 0, away = stride
  while clearance(radius, away) is not none {
    steps += 1
    away += stride
  }

  steps
}

// The height in micrometers of the bottom of a rigid wheel whose axle is above `ridden()[step]`.
// It rests on whichever of the crests holds it highest, so it bridges narrow joints.
pub fn Profile.wheel_height(self, step: Int) -> u16 {
  require 0 <= step < @ridden().size

  // The wheel never sinks into the ground below its axle, or floats above all that it feels.
  claim result >= @ridden()[step].crest >= @ridden()[step].ground
  claim any bump in @felt { result <= bump.crest }

  // Strides are added up from the axle, since distances from the start round differently on each
  // tile. Each search ends where the rim has risen above all the ground.
  at = @start + step
  var height = Int(@felt[at].crest), behind = 0.0, ahead = 0.0
  for other in reverse 0..at {
    behind += @strides[other]
    gap = clearance(@radius, behind) else break
    if height + gap >= @highest { break }
    height = max(height, Int(@felt[other].crest) - gap)
  }

  for other in at + 1..@felt.size {
    ahead += @strides[other - 1]
    gap = clearance(@radius, ahead) else break
    if height + gap >= @highest { break }
    height = max(height, Int(@felt[other].crest) - gap)
  }

  u16(height)
}

pub fn Profile.wheel_heights(self) -> List<u16> {
  List.filled_by(@ridden().size, step => @wheel_height(step))
}

// Strides that make exactly a radius may add up to more, by less than this many millimeters.
const rounding_error = 1e-9

// How many micrometers the rim is above the wheel's bottom, `away` millimeters from the axle. It's
// none beyond the wheel, or where no ground could be high enough to touch it.
fn clearance(radius: Radius, away: F64) -> u16? {
  if away > F64(radius) + rounding_error { return none }
  if away >= F64(radius) { return u16.of(1000 * radius) }

  rise = F64(radius) - (F64(radius * radius) - away * away).sqrt()
  u16.of((1000 * rise).round().to_int() else panic("the rim is within the radius"))
}
