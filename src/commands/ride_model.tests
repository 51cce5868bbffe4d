// A slow, plain model of `ride`, which shares no code with it, and the test that compares the two.
import server/scenarios { run_command }
import ../main { with_tool }
import ./generated { PictureSide, Place, TileSide, TireWidth, WheelRadius }
import ./picture_files { write_heights }

type Stops = List<(Place, Place)> where 2 <= it.size <= 4

fn plain_pixels(stops: Stops, side: Int, tile: Int) -> List<(F64, F64)> {
  stops.map(((x, y)) => ((F64(x * side) / F64(tile)).floor(), (F64(y * side) / F64(tile)).floor()))
}

// The distance, column and row of each pixel along a path, on the endless street.
fn plain_path(pixels: [(F64, F64)], side: Int, tile: Int) -> List<(F64, F64, F64)> {
  var path: List<(F64, F64, F64)> = [(0, pixels[0].0, pixels[0].1)]
  for (to_column, to_row) in pixels[1..] {
    (distance, column, row) = path[path.size - 1]
    (across, down) = (to_column - column, to_row - row)
    steps = max(across.abs(), down.abs())
    for step in 1..=(steps.to_int() else panic("a path is finite")) {
      (x, y) = (across * F64(step) / steps, down * F64(step) / steps)
      gone = (x * x + y * y).sqrt() * F64(tile) / F64(side)
      path.push((distance + gone, (column + x + 0.5).floor(), (row + y + 0.5).floor()))
    }
  }

  path
}

// Adds copies of the last leg that leaves its pixel, until they go on for over `reach` pixels.
fn carried_on(pixels: [(F64, F64)], reach: F64) -> List<(F64, F64)> {
  var longer = copy pixels
  (column, row) = pixels[pixels.size - 1]
  from = pixels.last_where(pixel => pixel != (column, row)) else return longer
  var x = 0.0, y = 0.0
  while x.hypot(y) <= reach {
    x += column - from.0
    y += row - from.1
    longer.push((column + x, row + y))
  }

  longer
}

// A path that goes on past both ends, as far as a wheel reaches. Distances are still from its
// start.
fn plain_surroundings(
  pixels: [(F64, F64)],
  side: Int,
  tile: Int,
  radius: Int,
) -> List<(F64, F64, F64)> {
  reach = F64(radius * side) / F64(tile)
  with_lead = carried_on(pixels.reversed(), reach).reversed()
  lead = plain_path(with_lead[..with_lead.size - pixels.size + 1], side, tile)
  plain_path(carried_on(with_lead, reach), side, tile)
    .map(((distance, x, y)) => (distance - lead[lead.size - 1].0, x, y))
}

fn plain_ground(levels: [u16], side: Int, x: F64, y: F64) -> F64 {
  pixel = y.floor_mod(F64(side)) * F64(side) + x.floor_mod(F64(side))
  F64(levels[pixel.to_int() else panic("a path is finite")]) / 1000
}

// Whether the leg that arrives `distance` along a path crosses more columns than rows. It's none if
// no leg leaves its pixel.
fn plain_is_sideways(pixels: [(F64, F64)], mm_per_pixel: F64, distance: F64) -> Bool? {
  var is_sideways: Bool? = none, gone = 0.0
  for i in 1..pixels.size {
    if pixels[i] == pixels[i - 1] { continue }
    (across, down) = (pixels[i].0 - pixels[i - 1].0, pixels[i].1 - pixels[i - 1].1)
    is_sideways = across.abs() > down.abs()
    gone += across.hypot(down) * mm_per_pixel
    if distance < gone + 1e-6 { break }
  }

  is_sideways
}

// The steps from a tire's middle pixel to all those that it covers.
fn plain_tire(is_sideways: Bool?, side: Int, tile: Int, tire: Int) -> List<(F64, F64)> {
  along_column = is_sideways else return [(0, 0)]
  List
    .filled_by(41, i => i - 20)
    .filter(away => F64(away.abs() * tile) / F64(side) <= F64(tire) / 2)
    .map(away => if along_column { (0.0, F64(away)) } else { (F64(away), 0.0) })
}

test "ride agrees with a plain model on any picture, scale and path" (
  side: PictureSide,
  levels: [u16; 36],
  in_header: TileSide,
  given: TileSide?,
  stops: Stops,
  radius: WheelRadius,
  width: TireWidth,
) with scenarios {
  with_tool(() => {
    tire = each(0, width)
    write_heights("any.ppm", ["edited", "tile {in_header} mm"], levels[..side * side])
    var command = "ride any.ppm {stops.map(((x, y)) => "{x},{y}").join(" ")} --radius {radius}"
    if tire > 0 { command.add(" --tire {tire}") }
    if given is some(mm) { command.add(" --tile {mm}") }
    result = run_command(command)
    expect result.exit_code == 0

    tile = given else in_header
    pixels = plain_pixels(stops, side, tile)
    path = plain_path(pixels, side, tile)
    surroundings = plain_surroundings(pixels, side, tile, radius)
    lines = result.stdout.lines()
    expect lines.size == 1 + path.size
    for i, (distance, x, y) in path {
      printed = lines[1 + i].split(',').map(cell => cell.to_float() else panic("it's a number"))
      (column, row) = (x.floor_mod(F64(side)), y.floor_mod(F64(side)))
      expect printed[0].is_near(distance, 0.00051)
      expect printed[1..4] == [column, row, plain_ground(levels, side, x, y)]

      var wheel = 0.0
      for other in surroundings {
        // This is the square of how far the rim is below the axle. At 0, it may come out just
        // under.
        square = F64(radius * radius) - (other.0 - distance).powi(2)
        if square < -1e-7 { continue }
        is_sideways = plain_is_sideways(pixels, F64(tile) / F64(side), other.0)
        for (right, down) in plain_tire(is_sideways, side, tile, tire) {
          ground = plain_ground(levels, side, other.1 + right, other.2 + down)
          wheel = max(wheel, ground + square.abs().sqrt() - F64(radius))
        }
      }

      expect printed[4].is_near(wheel, 0.0006)
    }
  })
}
