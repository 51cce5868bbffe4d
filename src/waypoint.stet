// The points of a path, as they're written on the command line, and the pixels that they're in.
import ./tile { Pixels, Side }

// Millimeters from the picture's top left corner. A cart's wheels go a little beyond the points
// that can be given.
pub type Coordinate = Int where -1_010_000 <= it <= 1_010_000
type Given = Int where -1_000_000 <= it <= 1_000_000

pub data Waypoint { x: Coordinate, y: Coordinate }

pub Waypoint is Shown {
  fn text(self) -> Text { "{@x},{@y}" }
}

pub Waypoint is FromText {
  misfit = "must be two whole numbers from -1000000 to 1000000, such as 600,0"

  fn read(text: Str) -> Waypoint? {
    (x, y) = text.cut(',')
    Waypoint { x: try Given.of(try x.to_int()), y: try Given.of(try (try y).to_int()) }
  }
}

// A column and a row of the endless street.
pub type Pixel = (Int, Int)

pub fn Waypoint.pixel(self, side: Pixels, tile_mm: Side) -> Pixel {
  ((@x * side).floor_div(tile_mm), (@y * side).floor_div(tile_mm))
}
