// A tire lies across its leg, and rests on the highest ground under it.
import ./grid { Grid }
import ./leg { Leg }
import ./tile { Pixels, Side }
import ./waypoint { Pixel }

// A tire's width in millimeters.
pub type Tire = Int where 0 <= it <= 1000, "must be from 0 to 1000"

// How many pixels a tire covers on each side of its middle one.
pub fn spread_of(tire: Tire, side: Pixels, tile_mm: Side) -> Size {
  claim 2 * result * tile_mm <= tire * side < 2 * (result + 1) * tile_mm

  tire * side / (2 * tile_mm)
}

// The ground `away` pixels across the tire from its middle.
pub fn beside(heights: Grid<u16>, leg: Leg, middle: Pixel, away: Int) -> u16 {
  (column, row) = middle
  if leg.across.abs() > leg.down.abs() {
    heights.at(column, row + away)
  } else {
    heights.at(column + away, row)
  }
}

// The highest ground under a tire that covers `spread` pixels on each side of its middle.
pub fn crest_under(heights: Grid<u16>, leg: Leg, middle: Pixel, spread: Size) -> u16 {
  claim any away in -spread..=spread { result == beside(heights, leg, middle, away) }
  claim every away in -spread..=spread { result >= beside(heights, leg, middle, away) }

  // A tire that's wider than the tile only meets the same pixels again.
  var crest = beside(heights, leg, middle, 0)
  for away in 1..min(spread, heights.side / 2) + 1 {
    invariant any near in 1 - away..away { crest == beside(heights, leg, middle, near) }
    invariant every near in 1 - away..away { crest >= beside(heights, leg, middle, near) }

    crest = max(crest, max(beside(heights, leg, middle, -away), beside(heights, leg, middle, away)))
  }

  prove every away in -spread..=spread { crest >= beside(heights, leg, middle, away) } by {
    wrapping_keeps_the_pixel(middle.1, away, heights.side)
    wrapping_keeps_the_pixel(middle.0, away, heights.side)
    prove crest >= beside(heights, leg, middle, wrapped(away, heights.side))
  }

  crest
}

// The shortest way to the same pixel, on any tile.
spec fn wrapped(away: Int, side: Pixels) -> Int { (away + side / 2).floor_mod(side) - side / 2 }

proof fn wrapping_keeps_the_pixel(from: Int, away: Int, side: Pixels) {
  claim (from + wrapped(away, side)).floor_mod(side) == (from + away).floor_mod(side)
  claim wrapped(away, side).abs() <= min(away.abs(), side / 2)
}
