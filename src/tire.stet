// A tire lies across its leg, and rests on the highest ground under it.
import ./grid { Grid }
import ./tile { Pixels, Side }
import ./waypoint { Pixel }

// A tire's width in millimeters.
pub type Tire = Int where 0 <= it <= 1000, "must be from 0 to 1000"

// How many pixels a tire covers on each side of its middle one.
pub fn spread_of(tire: Tire, side: Pixels, tile_mm: Side) -> Size {
  claim 2 * result * tile_mm <= tire * side < 2 * (result + 1) * tile_mm

  tire * side / (2 * tile_mm)
}

// The ground `away` pixels across the tire from its middle. On a leg that goes sideways, the tire
// lies along a column, and otherwise along a row.
pub spec fn beside(heights: Grid<u16>, middle: Pixel, is_sideways: Bool, away: Int) -> u16 {
  (column, row) = middle
  if is_sideways { heights.at(column, row + away) } else { heights.at(column + away, row) }
}

// The same for a middle that's on the first tile, so that only one coordinate has to wrap.
fn ground_at(heights: Grid<u16>, middle: Pixel, is_sideways: Bool, away: Int) -> u16 {
  require 0 <= middle.0 < heights.side and 0 <= middle.1 < heights.side

  claim result == beside(heights, middle, is_sideways, away)

  (column, row) = middle
  if is_sideways {
    heights.cells[(row + away).floor_mod(heights.side) * heights.side + column]
  } else {
    heights.cells[row * heights.side + (column + away).floor_mod(heights.side)]
  }
}

// The highest ground under a tire that covers `spread` pixels on each side of its middle.
pub fn crest_under(heights: Grid<u16>, middle: Pixel, is_sideways: Bool, spread: Size) -> u16 {
  require 0 <= middle.0 < heights.side and 0 <= middle.1 < heights.side

  claim any away in -spread..=spread { result == beside(heights, middle, is_sideways, away) }
  claim every away in -spread..=spread { result >= beside(heights, middle, is_sideways, away) }

  // A tire that's wider than the tile only meets the same pixels again.
  var crest = ground_at(heights, middle, is_sideways, 0)
  for away in 1..min(spread, heights.side / 2) + 1 {
    invariant any near in 1 - away..away { crest == beside(heights, middle, is_sideways, near) }
    invariant every near in 1 - away..away { crest >= beside(heights, middle, is_sideways, near) }

    crest = max(crest, ground_at(heights, middle, is_sideways, -away))
    crest = max(crest, ground_at(heights, middle, is_sideways, away))
  }

  prove every away in -spread..=spread { crest >= beside(heights, middle, is_sideways, away) } by {
    wrapping_keeps_the_pixel(middle.1, away, heights.side)
    wrapping_keeps_the_pixel(middle.0, away, heights.side)
    prove crest >= beside(heights, middle, is_sideways, wrapped(away, heights.side))
  }

  crest
}

// The shortest way to the same pixel, on any tile.
spec fn wrapped(away: Int, side: Pixels) -> Int { (away + side / 2).floor_mod(side) - side / 2 }

proof fn wrapping_keeps_the_pixel(from: Int, away: Int, side: Pixels) {
  claim (from + wrapped(away, side)).floor_mod(side) == (from + away).floor_mod(side)
  claim wrapped(away, side).abs() <= min(away.abs(), side / 2)
}
