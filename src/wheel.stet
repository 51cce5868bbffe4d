// Rolls a wheel over the heights, along a path that may cross any number of tiles.
import ./grid { Grid }
import ./tile { Pixels, Side }

// Millimeters from the picture's top left corner.
pub type Coordinate = Int where -1_000_000 <= it <= 1_000_000

pub data Waypoint { x: Coordinate, y: Coordinate }

pub Waypoint is Shown {
  fn text(self) -> Text { "{@x},{@y}" }
}

pub Waypoint is FromText {
  misfit = "must be two whole numbers from -1000000 to 1000000, such as 600,0"

  fn read(text: Str) -> Waypoint? {
    (x, y) = text.cut(',')
    Waypoint { x: try Coordinate.of(try x.to_int()), y: try Coordinate.of(try (try y).to_int()) }
  }
}

pub type Radius = Int where 0 <= it <= 100_000, "must be from 0 to 100000"

// One pixel of a path.
pub data Bump {
  distance: F64,  // from the start, in millimeters
  column: Int,
  row: Int,
  ground: u16,  // in micrometers
}

pub spec fn Bump.is_on(self, heights: Grid<u16>) -> Bool {
  0 <= @column < heights.side
    and 0 <= @row < heights.side
    and @ground == heights.cells[@row * heights.side + @column]
}

// Whether a waypoint lies in the bump's pixel, on some tile.
pub spec fn Bump.is_at(self, point: Waypoint, side: Pixels, tile_mm: Side) -> Bool {
  @column == (point.x * side).floor_div(tile_mm).floor_mod(side)
    and @row == (point.y * side).floor_div(tile_mm).floor_mod(side)
}

// The pixels on straight lines from each waypoint's pixel to the next one's. Nothing is smoothed or
// blended, and each pixel touches the one before.
pub fn trace(heights: Grid<u16>, tile_mm: Side, path: [Waypoint]) -> List<Bump> {
  require path.size > 0

  claim result.size > 0
  claim every bump in result { bump.is_on(heights) }

  // The wheel starts at the first waypoint, passes through them all, and ends at the last.
  claim result[0].is_at(path[0], heights.side, tile_mm)
  claim every point in path {
    any bump in result { bump.is_at(point, heights.side, tile_mm) }
  }

  claim result[result.size - 1].is_at(path[path.size - 1], heights.side, tile_mm)

  pixels = path.map(point => {
    ((point.x * heights.side).floor_div(tile_mm), (point.y * heights.side).floor_div(tile_mm))
  })

  var bumps: List<Bump> = [bump_at(heights, pixels[0].0, pixels[0].1, 0)], so_far = 0.0
  for leg in 1..pixels.size {
    invariant bumps.size > 0 and bumps[bumps.size - 1].is_at(path[leg - 1], heights.side, tile_mm)
    invariant every i in 0..leg {
      any bump in bumps { bump.is_at(path[i], heights.side, tile_mm) }
    }

    (column, row) = pixels[leg - 1]
    (across, down) = (pixels[leg].0 - column, pixels[leg].1 - row)
    length = F64(across).hypot(F64(down)) * F64(tile_mm) / F64(heights.side)
    steps = max(across.abs(), down.abs())
    for step in 1..steps + 1 {
      invariant if step > steps {
        bumps[bumps.size - 1].is_at(path[leg], heights.side, tile_mm)
      }

      bumps.push(
        bump_at(
          heights,
          column + part_of(across, step, steps),
          row + part_of(down, step, steps),
          so_far + length * F64(step) / F64(steps),
        )
      )
    }

    so_far += length
  }

  bumps
}

// The nearest whole number to `step / steps` of `whole`.
fn part_of(whole: Int, step: Int, steps: Int) -> Int {
  require steps > 0

  claim if step == steps { result == whole }

  (2 * whole * step + steps).floor_div(2 * steps)
}

fn bump_at(heights: Grid<u16>, column: Int, row: Int, distance: F64) -> Bump {
  claim result.is_on(heights)

  Bump {
    distance,
    column: column.floor_mod(heights.side),
    row: row.floor_mod(heights.side),
    ground: heights.at(column, row),
  }
}

// The height in micrometers of the bottom of a thin, rigid wheel whose axle is above `bumps[at]`.
// It rests on whichever pixel of the path holds it highest, so it bridges narrow joints.
pub fn wheel_height(bumps: [Bump], at: Int, radius: Radius) -> Int {
  require 0 <= at < bumps.size

  // The wheel never sinks into the ground below its axle, or floats above all of the street.
  claim result >= bumps[at].ground
  claim any bump in bumps { result <= bump.ground }

  var height = Int(bumps[at].ground)
  for other in reverse 0..at {
    gap = clearance(radius, bumps[at].distance - bumps[other].distance) else break
    height = max(height, Int(bumps[other].ground) - gap)
  }

  for other in at + 1..bumps.size {
    gap = clearance(radius, bumps[other].distance - bumps[at].distance) else break
    height = max(height, Int(bumps[other].ground) - gap)
  }

  height
}

// How many micrometers the rim is above the wheel's bottom, `away` millimeters from the axle. It's
// none beyond the wheel, or where no ground could be high enough to touch it.
fn clearance(radius: Radius, away: F64) -> u16? {
  if away > F64(radius) { return none }

  rise = F64(radius) - (F64(radius * radius) - away * away).sqrt()
  u16.of((1000 * rise).round().to_int() else panic("the rim is within the radius"))
}
