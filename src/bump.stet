// The ground at each step of a path, taken straight from the heights.
import ./grid { Grid }
import ./leg { Leg }
import ./tile { Pixels, Side }
import ./tire { beside, crest_under }
import ./waypoint { Pixel, Waypoint }

// One pixel of a path.
pub data Bump {
  distance: F64,  // from the start, in millimeters
  column: Int,
  row: Int,
  ground: u16,  // in micrometers
  crest: u16,   // the highest ground across the tire
} where ground <= crest

pub spec fn Bump.is_on(self, heights: Grid<u16>) -> Bool {
  0 <= @column < heights.side
    and 0 <= @row < heights.side
    and @ground == heights.cells[@row * heights.side + @column]
}

// Whether the crest is the height of a pixel of the bump's row or column, at most `spread` away.
pub spec fn Bump.has_crest_within(self, spread: Int, heights: Grid<u16>) -> Bool {
  any away in -spread..=spread {
    @crest == heights.at(@column + away, @row) or @crest == heights.at(@column, @row + away)
  }
}

// Whether a waypoint lies in the bump's pixel, on some tile.
pub spec fn Bump.is_at(self, point: Waypoint, side: Pixels, tile_mm: Side) -> Bool {
  @column == (point.x * side).floor_div(tile_mm).floor_mod(side)
    and @row == (point.y * side).floor_div(tile_mm).floor_mod(side)
}

// Whether the bump is this pixel of the endless street.
pub spec fn Bump.is_over(self, pixel: Pixel, side: Pixels) -> Bool {
  @column == pixel.0.floor_mod(side) and @row == pixel.1.floor_mod(side)
}

// The bump under a wheel with no width.
pub fn bump_at(heights: Grid<u16>, pixel: Pixel, distance: F64) -> Bump {
  claim result.is_on(heights)

  (column, row) = pixel
  ground = heights.at(column, row)
  Bump {
    distance,
    column: column.floor_mod(heights.side),
    row: row.floor_mod(heights.side),
    ground,
    crest: ground,
  }
}

// The bump at a step of a leg that begins `so_far` millimeters along the path.
pub fn bump_along(heights: Grid<u16>, leg: Leg, step: Int, so_far: F64, spread: Size) -> Bump {
  claim result.is_on(heights)
  claim result.is_over(leg.pixel_at(step), heights.side)

  // The crest is ground that's near, and none under the tire is higher.
  claim result.has_crest_within(spread, heights)
  claim every away in -spread..=spread {
    result.crest >= beside(heights, (result.column, result.row), leg.is_sideways, away)
  }

  middle = bump_at(heights, leg.pixel_at(step), so_far + leg.distance_at(step))
  crest = crest_under(heights, (middle.column, middle.row), leg.is_sideways, spread)
  Bump { ..middle, crest }
}

// A bump for the start, and one for each step of each leg. Nothing is smoothed or blended.
pub fn trace(heights: Grid<u16>, legs: [Leg], spread: Size) -> List<Bump> {
  require legs.size > 0

  claim result.size > 0
  claim every bump in result { bump.is_on(heights) }
  claim every bump in result { bump.has_crest_within(spread, heights) }

  // It starts where the first leg does, passes the end of each, and ends with the last.
  claim result[0].is_over(legs[0].from, heights.side)
  claim every leg in legs {
    any bump in result { bump.is_over(leg.to(), heights.side) }
  }

  claim result[result.size - 1].is_over(legs[legs.size - 1].to(), heights.side)

  var bumps: List<Bump> = [bump_along(heights, legs[0], 0, 0, spread)], so_far = 0.0
  for done, leg in legs {
    invariant bumps.size > 0
    invariant every bump in bumps { bump.has_crest_within(spread, heights) }
    invariant if done > 0 {
      bumps[bumps.size - 1].is_over(legs[done - 1].to(), heights.side)
    }

    invariant every i in 0..done {
      any bump in bumps { bump.is_over(legs[i].to(), heights.side) }
    }

    for step in 1..leg.steps + 1 {
      invariant if step > leg.steps { bumps[bumps.size - 1].is_over(leg.to(), heights.side) }

      bumps.push(bump_along(heights, leg, step, so_far, spread))
    }

    so_far += leg.length
  }

  bumps
}
