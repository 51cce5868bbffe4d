// The bumps along a wheel path. They come from the saved height picture and from nothing else, so
// the game's physics can't disagree with what it draws.
import cli
import ./ppm
import ./scale { scale_of, to_mm }
import ./tile { Side }
import ./tire { Tire }
import ./waypoint { Waypoint }
import ./wheel { Profile, Radius }

pub type Route = List<Waypoint> where it.size >= 2, "needs at least two points"

pub data Ride {
  radius: Radius = 300,  // of the wheel
  tire: Tire = 0,        // its width
  tile: Side? = none,    // the tile's side (what the picture's header says, by default)
}

pub Ride is cli.Cli {
  radius as "--radius MM", tire as "--tire MM", tile as "--tile MM"
}

pub fn Ride.profile(self, picture: [u8], route: Route) -> Profile {
  // Each bump's height is the very number that the picture's bytes hold at its pixel.
  claim if succeeds {
    side = ppm.read_deep_gray(picture).grid.side
    every bump in result.felt {
      ppm.stored(picture, side, bump.row * side + bump.column) == bump.ground
    }
  }

  // The bumps are those of the whole route, wherever the scale comes from.
  claim if succeeds {
    any tile_mm: Side {
      identical(
        result,
        wheel.feel(ppm.read_deep_gray(picture).grid, tile_mm, route, @radius, @tire),
      )
    }
  }

  // `--tile` sets the scale of any picture that can be read, whatever its header says.
  claim if ppm.read_deep_gray(picture) returns heights and @tile is some(given) {
    succeeds and identical(result, wheel.feel(heights.grid, given, route, @radius, @tire))
  }

  found = ppm.read_deep_gray(picture)
  wheel.feel(found.grid, scale_of(found, @tile), route, @radius, @tire)
}

// Passes on the lines of a CSV table.
pub fn write_table<E>(profile: Profile, add: fn([u8]) fails E) {
  add("distance_mm,column,row,ground_mm,wheel_mm\n")
  for step, bump in profile.ridden() {
    wheel_mm = to_mm(profile.wheel_height(step))
    add("{bump.distance.to_fixed(3)},{bump.column},{bump.row},{to_mm(bump.ground)},{wheel_mm}\n")
  }
}
