// These tests run the real main on a simulated machine.
import server/scenarios { CommandResult, main_host, read_file_bytes, run_command, write_file }
import tasks
import ./commands/picture_files {
  level_at, samples, small, write_flat_picture, write_lettered_picture, write_picture,
  write_small_picture,
}
import ./commands/tables { expect_table, expect_timeline, heights_along, thousandths_from }

pub fn with_files(files: [(Str, [u8])], scene: fn()) {
  scenarios.run(main, autostart: false, files: files, scene)
}

// The machine starts with one file, named `note`, which is neither a picture nor a folder.
pub fn with_tool(scene: fn()) { with_files([("note", "not a picture")], scene) }

pub fn saved(path: Str) -> List<u8> { read_file_bytes(path) else panic("{path} wasn't saved") }

pub fn expect_refusal(arguments: Str, exit_code: Int, message: Str) {
  result = run_command(arguments)
  expect result.exit_code == exit_code and result.stdout == ""
  expect result.stderr.contains(message)
}

pub fn files_and_folders() -> (Map<Text, List<u8>>, Map<Text, Bool>) {
  main_host().edit_disk(disk => (disk.files, disk.folders))
}

test "ride prints the very heights that lay saved" with scenarios {
  with_tool(() => {
    expect run_command("lay out {small} --pattern fans") == CommandResult {}
    bytes = samples("out/height.ppm", 65_535)
    result = run_command("ride out/height.ppm -300,10 900,2410 --radius 0")
    expect result.exit_code == 0
    lines = result.stdout.lines()
    expect lines.size == 1 + 97
    for step, line in lines[1..] {
      (column, row) = ((36 + (step + 1) / 2) % 48, step % 48)
      mm = (F64(level_at(bytes, column, row)) / 1000).to_fixed(3)
      expect line.ends_with(",{column},{row},{mm},{mm}")
    }
  })
}

test "ride takes a picture that has lost its comment, if it's given the tile's size"
    with scenarios {
  with_tool(() => {
    write_small_picture("edited.ppm")
    expect_refusal("ride edited.ppm 0,0 50,0", 1, "so give --tile")
    expect run_command("ride edited.ppm 0,0 50,0 50,50 --tile 100 --radius 130") == CommandResult {
      stdout: """
        distance_mm,column,row,ground_mm,wheel_mm
        0.000,0,0,16.705,16.705
        50.000,1,0,0.257,6.962
        100.000,1,1,16.962,16.962

        """,
    }
  })
}

test "--tile overrules the size in the picture's header" with scenarios {
  with_tool(() => {
    write_small_picture("sized.ppm", comment: "# tile 100 mm\n")
    ride = "ride sized.ppm 0,0 100,0 --radius 0"
    expect run_command(ride).stdout.lines()[1..]
      == ["0.000,0,0,16.705,16.705", "50.000,1,0,0.257,0.257", "100.000,0,0,16.705,16.705"]
    expect run_command("{ride} --tile 200").stdout.lines()[1..]
      == ["0.000,0,0,16.705,16.705", "100.000,1,0,0.257,0.257"]
  })
}

test "ride and cart read a header whose comments end in carriage returns" with scenarios {
  with_tool(() => {
    pixels = "000000AAAAAAZZZZZZaaaaaa"
    write_file("bare.ppm", "P6\r# tile 100 mm\r2 2\r65535\r{pixels}")
    expect_table("ride bare.ppm 0,0 0,50 50,50 --radius 0", [
      "0.000,0,0,12.336,12.336",
      "50.000,0,1,23.130,23.130",
      "100.000,1,1,24.929,24.929",
    ])

    write_file("mixed.ppm", "P6\r\n# edited\r# tile 200 mm\r\n2 2\n65535\n{pixels}")
    expect_table("ride mixed.ppm 0,0 100,0 --radius 0", [
      "0.000,0,0,12.336,12.336",
      "100.000,1,0,16.705,16.705",
    ])

    write_lettered_picture(100, 2, "0AZa")
    expect thousandths_from("cart bare.ppm 0,0 0,100")
      == thousandths_from("cart height.ppm 0,0 0,100")
  })
}

test "a ride over one tile ends at the height at which it began" with scenarios {
  with_tool(() => {
    write_flat_picture("height.ppm", 4, [(0, 3, 23_130)])
    expect_table("ride height.ppm 0,0 0,100", [
      "0.000,0,0,12.336,22.087",
      "25.000,0,1,12.336,18.934",
      "50.000,0,2,12.336,22.087",
      "75.000,0,3,23.130,23.130",
      "100.000,0,0,12.336,22.087",
    ])
  })
}

test "a short leg is repeated as far as the wheel reaches" with scenarios {
  with_tool(() => {
    write_flat_picture("height.ppm", 5, [(3, 1, 23_130)])
    expect_table("ride height.ppm 0,20 20,20 --radius 500", [
      "0.000,0,1,12.336,21.527",
      "20.000,1,1,12.336,21.527",
    ])
  })
}

test "each end carries on its own leg, and not one that stays in its pixel" with scenarios {
  with_tool(() => {
    write_flat_picture("height.ppm", 5, [(2, 3, 16_705), (3, 4, 23_130)])
    expect_table("ride height.ppm 0,0 5,5 40,20 40,40 45,45", [
      "0.000,0,0,12.336,19.778",
      "22.361,1,1,12.336,15.534",
      "44.721,2,1,12.336,14.026",
      "64.721,2,2,12.336,16.038",
    ])
  })
}

test "a wheel that never leaves its pixel stands on the ground" with scenarios {
  with_tool(() => {
    write_flat_picture("height.ppm", 4, [(0, 3, 23_130)])
    expect_table("ride height.ppm 0,0 0,24", ["0.000,0,0,12.336,12.336"])
  })
}

// Three of these pixels make 10 mm, though no float is a third of that.
test "a wheel feels a pixel that's exactly a radius away, on every tile" with scenarios {
  with_tool(() => {
    write_flat_picture("height.ppm", 30, [(0, 17, 23_130)])
    lines = heights_along("ride height.ppm 0,0 0,300 --radius 10")
    expect [20, 50, 80].map(at => lines[at]) == List.filled(3, "0,20,12.336,13.130")
  })
}

test "a tire feels a pixel that's half its width away, and none further" with scenarios {
  with_tool(() => {
    ridge = List.filled_by(5, row => (2, row, u16(31_354)))
    write_flat_picture("height.ppm", 5, ridge + [(4, 1, 23_130), (1, 4, 16_705)])
    expect_table("ride height.ppm 0,0 0,60 --tire {each(40, 79)}", [
      "0.000,0,0,12.336,22.463",
      "20.000,0,1,12.336,23.130",
      "40.000,0,2,12.336,22.463",
      "60.000,0,3,12.336,20.451",
    ])
    expect heights_along("ride height.ppm 0,0 0,60 --tire 39")[1] == "0,1,12.336,12.336"
    expect heights_along("ride height.ppm 0,0 0,60 --tire 1000")[1] == "0,1,12.336,31.354"

    // A path that never leaves its pixel ignores the tire.
    expect_table("ride height.ppm 0,0 0,19 --tire 1000", ["0.000,0,0,12.336,12.336"])
  })
}

test "a tire lies across each leg, and at a corner across the one that arrives" with scenarios {
  with_tool(() => {
    write_lettered_picture(100, 5, "0123456789ABCDEFGHIJKLMNO")
    expect_table("ride height.ppm 20,0 20,40 60,40 80,60 --tire 40 --radius 0", [
      "0.000,1,0,12.593,12.850",
      "20.000,1,1,13.878,14.135",
      "40.000,1,2,16.962,17.219",
      "60.000,2,2,17.219,18.504",
      "80.000,3,2,17.476,18.761",
      "108.284,4,3,19.018,19.018",
    ])
  })
}

type PictureSide = Int where 1 <= it <= 6
type TileSide = Int where 100 <= it <= 400
type Place = Int where -500 <= it <= 500
type Stops = List<(Place, Place)> where 2 <= it.size <= 4
type WheelRadius = Int where 0 <= it <= 500
type TireWidth = Int where 0 <= it <= 500

fn plain_pixels(stops: Stops, side: Int, tile: Int) -> List<(F64, F64)> {
  stops.map(((x, y)) => ((F64(x * side) / F64(tile)).floor(), (F64(y * side) / F64(tile)).floor()))
}

// The distance, column and row of each pixel along a path, on the endless street.
fn plain_path(pixels: [(F64, F64)], side: Int, tile: Int) -> List<(F64, F64, F64)> {
  var path: List<(F64, F64, F64)> = [(0, pixels[0].0, pixels[0].1)]
  for (to_column, to_row) in pixels[1..] {
    (distance, column, row) = path[path.size - 1]
    (across, down) = (to_column - column, to_row - row)
    steps = max(across.abs(), down.abs())
    for step in 1..=(steps.to_int() else panic("a path is finite")) {
      (x, y) = (across * F64(step) / steps, down * F64(step) / steps)
      gone = (x * x + y * y).sqrt() * F64(tile) / F64(side)
      path.push((distance + gone, (column + x + 0.5).floor(), (row + y + 0.5).floor()))
    }
  }

  path
}

// Adds copies of the last leg that leaves its pixel, until they go on for over `reach` pixels.
fn carried_on(pixels: [(F64, F64)], reach: F64) -> List<(F64, F64)> {
  var longer = copy pixels
  (column, row) = pixels[pixels.size - 1]
  from = pixels.last_where(pixel => pixel != (column, row)) else return longer
  var x = 0.0, y = 0.0
  while x.hypot(y) <= reach {
    x += column - from.0
    y += row - from.1
    longer.push((column + x, row + y))
  }

  longer
}

// A path that goes on past both ends, as far as a wheel reaches. Distances are still from its
// start.
fn plain_surroundings(
  pixels: [(F64, F64)],
  side: Int,
  tile: Int,
  radius: Int,
) -> List<(F64, F64, F64)> {
  reach = F64(radius * side) / F64(tile)
  with_lead = carried_on(pixels.reversed(), reach).reversed()
  lead = plain_path(with_lead[..with_lead.size - pixels.size + 1], side, tile)
  plain_path(carried_on(with_lead, reach), side, tile)
    .map(((distance, x, y)) => (distance - lead[lead.size - 1].0, x, y))
}

fn plain_ground(levels: [u16], side: Int, x: F64, y: F64) -> F64 {
  pixel = y.floor_mod(F64(side)) * F64(side) + x.floor_mod(F64(side))
  F64(levels[pixel.to_int() else panic("a path is finite")]) / 1000
}

// Whether the leg that arrives `distance` along a path crosses more columns than rows. It's none if
// no leg leaves its pixel.
fn plain_is_sideways(pixels: [(F64, F64)], mm_per_pixel: F64, distance: F64) -> Bool? {
  var is_sideways: Bool? = none, gone = 0.0
  for i in 1..pixels.size {
    if pixels[i] == pixels[i - 1] { continue }
    (across, down) = (pixels[i].0 - pixels[i - 1].0, pixels[i].1 - pixels[i - 1].1)
    is_sideways = across.abs() > down.abs()
    gone += across.hypot(down) * mm_per_pixel
    if distance < gone + 1e-6 { break }
  }

  is_sideways
}

// The steps from a tire's middle pixel to all those that it covers.
fn plain_tire(is_sideways: Bool?, side: Int, tile: Int, tire: Int) -> List<(F64, F64)> {
  along_column = is_sideways else return [(0, 0)]
  List
    .filled_by(41, i => i - 20)
    .filter(away => F64(away.abs() * tile) / F64(side) <= F64(tire) / 2)
    .map(away => if along_column { (0.0, F64(away)) } else { (F64(away), 0.0) })
}

test "ride agrees with a plain model on any picture, scale and path" (
  side: PictureSide,
  levels: [u16; 36],
  in_header: TileSide,
  given: TileSide?,
  stops: Stops,
  radius: WheelRadius,
  width: TireWidth,
) with scenarios {
  with_tool(() => {
    tire = each(0, width)
    write_picture("any.ppm", "# edited\n# tile {in_header} mm\n", side, levels)
    var command = "ride any.ppm {stops.map(((x, y)) => "{x},{y}").join(" ")} --radius {radius}"
    if tire > 0 { command.add(" --tire {tire}") }
    if given is some(mm) { command.add(" --tile {mm}") }
    result = run_command(command)
    expect result.exit_code == 0

    tile = given else in_header
    pixels = plain_pixels(stops, side, tile)
    path = plain_path(pixels, side, tile)
    surroundings = plain_surroundings(pixels, side, tile, radius)
    lines = result.stdout.lines()
    expect lines.size == 1 + path.size
    for i, (distance, x, y) in path {
      printed = lines[1 + i].split(',').map(cell => cell.to_float() else panic("it's a number"))
      (column, row) = (x.floor_mod(F64(side)), y.floor_mod(F64(side)))
      expect printed[0].is_near(distance, 0.00051)
      expect printed[1..4] == [column, row, plain_ground(levels, side, x, y)]

      var wheel = 0.0
      for other in surroundings {
        // This is the square of how far the rim is below the axle. At 0, it may come out just
        // under.
        square = F64(radius * radius) - (other.0 - distance).powi(2)
        if square < -1e-7 { continue }
        is_sideways = plain_is_sideways(pixels, F64(tile) / F64(side), other.0)
        for (right, down) in plain_tire(is_sideways, side, tile, tire) {
          ground = plain_ground(levels, side, other.1 + right, other.2 + down)
          wheel = max(wheel, ground + square.abs().sqrt() - F64(radius))
        }
      }

      expect printed[4].is_near(wheel, 0.0006)
    }
  })
}

type TileCount = Int where -3 <= it <= 3

test "a straight ride over whole tiles loops, and is the same as the middle of three" (
  side: PictureSide,
  levels: [u16; 36],
  tile: TileSide,
  start: (Place, Place),
  tiles: (TileCount, TileCount),
  radius: WheelRadius,
  width: TireWidth,
) with scenarios {
  with_tool(() => {
    tire = each(0, width)
    write_picture("any.ppm", "# tile {tile} mm\n", side, levels)
    ends = [-1, 0, 1, 2].map(lap => {
      "{start.0 + lap * tiles.0 * tile},{start.1 + lap * tiles.1 * tile}"
    })

    one = heights_along("ride any.ppm {ends[1]} {ends[2]} --radius {radius} --tire {tire}")
    three = heights_along("ride any.ppm {ends[0]} {ends[3]} --radius {radius} --tire {tire}")
    expect one.first() == one.last()
    expect one == three[one.size - 1..2 * one.size - 1]
  })
}

test "ride refuses a wrong picture or path" with scenarios {
  with_tool(() => {
    expect run_command("lay out {small}") == CommandResult {}
    expect_refusal("ride missing 0,0 0,9", 1, "no such file")
    expect_refusal("ride note 0,0 0,9", 1, "isn't a binary PPM")
    expect_refusal("ride out/color.ppm 0,0 0,9", 1, "16 bits")
    expect_refusal("ride out/puddle.ppm 0,0 0,9", 1, "doesn't say its tile's size")
    expect_refusal("ride out/height.ppm 0,0", 2, "at least two points")
    expect_refusal("ride out/height.ppm 0,0 5", 2, "such as 600,0")
    expect_refusal("ride out/height.ppm 0,0 0,1000001", 2, "such as 600,0")
    expect_refusal("ride out/height.ppm 0,0 0,9 --tire 1001", 2, "--tire: must be from 0 to 1000")
  })
}

test "a cart on level ground keeps still, and its last line is the run's end" with scenarios {
  with_tool(() => {
    write_lettered_picture(2400, 1, "0")
    expect_timeline("cart height.ppm 1200,0 1200,64", [
      "0,12.336,12.336,12.336,12.336,12.336,0.000,0.000,0.000,0",
      "10,12.336,12.336,12.336,12.336,12.336,0.000,0.000,0.000,0",
      "20,12.336,12.336,12.336,12.336,12.336,0.000,0.000,0.000,0",
      "22,12.336,12.336,12.336,12.336,12.336,0.000,0.000,0.000,0",
    ])
  })
}

// The left wheels go over the one bump of this picture, each in its turn.
fn write_bump() { write_lettered_picture(200, 4, "0000000000080000") }

const over_bump =
  "cart height.ppm 100,0 100,200 --gauge 100 --wheelbase 100 --radius 0 --speed 2000"

test "a bump tilts the cart and throws the cargo, whose knocks show between lines" with scenarios {
  with_tool(() => {
    write_bump()
    expect_timeline(over_bump, [
      "0,12.336,12.336,12.336,12.336,12.336,0.000,0.000,0.000,0",
      "10,13.158,12.336,12.336,12.336,12.542,0.235,0.235,0.000,0",
      "20,13.981,12.336,12.336,12.336,12.747,0.471,0.471,0.000,0",
      "30,13.981,12.336,12.336,12.336,12.747,0.471,0.471,0.053,0",
      "40,13.158,12.336,12.336,12.336,12.542,0.235,0.235,0.000,40",
      "50,12.336,12.336,12.336,12.336,12.336,0.000,0.000,0.000,0",
      "60,12.336,12.336,13.158,12.336,12.542,0.235,-0.235,0.000,0",
      "70,12.336,12.336,13.981,12.336,12.747,0.471,-0.471,0.000,0",
      "80,12.336,12.336,13.981,12.336,12.747,0.471,-0.471,0.053,0",
      "90,12.336,12.336,13.158,12.336,12.542,0.235,-0.235,0.000,40",
      "100,12.336,12.336,12.336,12.336,12.336,0.000,0.000,0.000,0",
    ])
    expect_timeline("{over_bump} --every 40 --sound cart.wav", [
      "0,12.336,12.336,12.336,12.336,12.336,0.000,0.000,0.000,0",
      "40,13.158,12.336,12.336,12.336,12.542,0.235,0.235,0.000,40",
      "80,12.336,12.336,13.981,12.336,12.747,0.471,-0.471,0.053,0",
      "100,12.336,12.336,12.336,12.336,12.336,0.000,0.000,0.000,40",
    ])
  })
}

test "a cart drives at a slant" with scenarios {
  with_tool(() => {
    write_lettered_picture(100, 5, "0A2C45F789A1C3EF6H8JK0M2O")
    options = "--gauge 45 --wheelbase 70 --radius 100 --speed 1300"
    expect_timeline("cart height.ppm 10,-20 -30,10 {options}", [
      "0,17.219,17.771,18.504,17.990,17.871,-0.024,-0.615,0.000,0",
      "10,15.901,18.806,19.163,18.649,18.130,-1.522,-1.271,0.000,0",
      "20,14.715,19.743,19.710,19.301,18.367,-2.938,-1.863,0.012,0",
      "30,16.033,18.820,18.128,19.829,18.203,-2.855,-1.270,0.000,28",
      "39,17.219,17.990,16.705,20.303,18.054,-2.779,-0.736,0.000,0",
    ])
  })
}

test "cart refuses a wrong picture, run or option, and changes no file" with scenarios {
  with_tool(() => {
    write_bump()
    write_small_picture("edited.ppm")
    write_file("older.wav", "an older sound")
    before = files_and_folders()
    for (arguments, exit_code, message) in [
      ("missing 0,0 0,9", 1, "no such file"),
      ("note 0,0 0,9", 1, "isn't a binary PPM"),
      ("edited.ppm 0,0 0,9", 1, "so give --tile"),
      ("height.ppm 5,5 5,5", 2, "points must differ"),
      ("missing 5,5 5,5", 2, "points must differ"),
      ("height.ppm 0,0 0,6001 --speed 10", 2, "600000"),
      ("height.ppm 0,0", 2, "too few arguments"),
      ("height.ppm 0,0 0,9 9,9", 2, "too many arguments"),
      ("height.ppm 0,0 0,1000001", 2, "such as 600,0"),
      ("height.ppm 0,0 0,9 --tire 1001", 2, "--tire: must be from 0 to 1000"),
      ("height.ppm 0,0 0,9 --gauge 0", 2, "--gauge: must be from 1 to 10000"),
      ("height.ppm 0,0 0,9 --wheelbase 10001", 2, "--wheelbase: must be from 1 to 10000"),
      ("height.ppm 0,0 0,9 --speed 0", 2, "--speed: must be from 1 to 100000"),
      ("height.ppm 0,0 0,9 --every 0", 2, "--every: must be from 1 to 1000"),
    ] {
      for saving in ["", " --sound older.wav", " --sound new.wav"] {
        expect_refusal("cart {arguments}{saving}", exit_code, message)
      }
    }

    expect_refusal("{over_bump} --sound height.ppm", 2, "--sound is the height picture")
    expect_refusal("{over_bump} --sound missing/cart.wav", 1, "missing/cart.wav")
    expect files_and_folders() == before
  })
}

// One wheel's height at each millisecond, from the lines that `ride` prints for it.
fn plain_wheel(lines: [List<F64>], end: Int) -> List<F64> {
  List.filled_by(end + 1, ms => {
    var total = 0.0
    for i, line in lines {
      total += line[4] * F64(max(end - (i * end - ms * (lines.size - 1)).abs(), 0))
    }

    (total / F64(end)).round()
  })
}

// A line for each millisecond, in thousandths.
fn plain_motion(wheels: [List<F64>], gauge: Int, wheelbase: Int) -> List<List<F64>> {
  beds = List.filled_by(wheels[0].size, ms => (wheels.sum(wheel => wheel[ms]) / 4).round())
  var lines = List<List<F64>>(), height = beds[0], speed = 0.0
  for ms, bed in beds {
    var knock = 0.0
    if ms > 0 {
      was_above = height > beds[ms - 1]
      speed -= 10
      height += speed
      if height <= bed {
        if was_above { knock = bed - beds[ms - 1] - speed }
        height = bed
        speed = bed - beds[ms - 1]
      }
    }

    (a, b, c, d) = (wheels[0][ms], wheels[1][ms], wheels[2][ms], wheels[3][ms])
    roll = ((a + c) / 2 - (b + d) / 2).atan2(F64(1000 * gauge)).to_degrees()
    pitch = ((a + b) / 2 - (c + d) / 2).atan2(F64(1000 * wheelbase)).to_degrees()
    angles = [roll, pitch].map(angle => (1000 * angle).round())
    lines.push([F64(1000 * ms), a, b, c, d, bed, angles[0], angles[1], height - bed, 1000 * knock])
  }

  lines
}

type CartSpeed = Int where 500 <= it <= 100_000

test "cart agrees with four rides and a plain model, whatever --every is" (
  side: PictureSide,
  levels: [u16; 36],
  tile: TileSide,
  from: (Place, Place),
  to: (Place, Place),
  wheel: (WheelRadius, TireWidth),
  gauge: trip.Spacing,
  wheelbase: trip.Spacing,
  speed: CartSpeed,
  interval: cart.Interval,
) with scenarios {
  if from == to { return }

  with_tool(() => {
    // On the lower ground, the cargo lands more often.
    flatness = each(u16(1), 50)
    write_picture("any.ppm", "# tile 999 mm\n", side, levels.map(level => level / flatness))
    common = "--radius {wheel.0} --tire {wheel.1} --tile {tile}"
    (across, down) = (F64(to.0 - from.0), F64(to.1 - from.1))
    length = (across * across + down * down).sqrt()
    end = (1000 * length / F64(speed)).ceil().to_int() else panic("a run is finite")
    wheels = [(1, 1), (1, -1), (-1, 1), (-1, -1)].map(((front, left)) => {
      (ahead, aside) = (F64(front * wheelbase) / 2, F64(left * gauge) / 2)
      x = ((ahead * across + aside * down) / length).round()
      y = ((ahead * down - aside * across) / length).round()
      points = [from, to].map(point => "{F64(point.0) + x},{F64(point.1) + y}").join(" ")
      plain_wheel(thousandths_from("ride any.ppm {points} {common}"), end)
    })

    motion = plain_motion(wheels, gauge, wheelbase)
    options = "{common} --gauge {gauge} --wheelbase {wheelbase} --speed {speed}"
    command = "cart any.ppm {from.0},{from.1} {to.0},{to.1} {options}"
    expect thousandths_from("{command} --every 1") == motion

    lines = thousandths_from("{command} --every {interval}")
    expect lines.size == 1 + end.ceil_div(interval) and lines[0] == motion[0]
    for i in 1..lines.size {
      since = motion[(i - 1) * interval + 1..].first_items(interval)
      expect lines[i][..9] == since[since.size - 1][..9]
      expect lines[i][9] == since.map(line => line[9]).max()
    }
  })
}

test "over whole tiles, a cart's wheels, bed, roll and pitch end as they began" (
  side: PictureSide,
  levels: [u16; 36],
  tile: TileSide,
  start: (Place, Place),
  tiles: (TileCount, TileCount),
  radius: wheel.Radius,
  tire: wheel.Tire,
  gauge: trip.Spacing,
  wheelbase: trip.Spacing,
) with scenarios {
  if tiles == (0, 0) { return }

  with_tool(() => {
    write_picture("any.ppm", "# tile {tile} mm\n", side, levels)
    points = "{start.0},{start.1} {start.0 + tiles.0 * tile},{start.1 + tiles.1 * tile}"
    wheels = "--radius {radius} --tire {tire}"
    frame = "--gauge {gauge} --wheelbase {wheelbase}"
    lines = thousandths_from("cart any.ppm {points} {wheels} {frame}")
    expect lines[0][1..8] == lines[lines.size - 1][1..8]
  })
}

test "a cart's defaults are those that README.md gives" with scenarios {
  with_tool(() => {
    expect run_command("lay out {small}") == CommandResult {}
    command = "cart out/height.ppm 0,0 300,1200"
    defaults = "--radius 300 --tire 50 --gauge 1200 --wheelbase 1800 --speed 3000 --every 10"
    expect thousandths_from(command) == thousandths_from("{command} {defaults}")
  })
}

test "a run's sound has 48 samples a millisecond, and is the same whatever --every is"
    with scenarios {
  with_tool(() => {
    write_bump()
    expect run_command("{over_bump} --sound a.wav") == run_command(over_bump)
    expect saved("a.wav").size == 44 + 2 * 48 * 100 and saved("a.wav").le32(24) == 48_000
    expect saved("a.wav")[44..].any(byte => byte != 0)

    expect run_command("{over_bump} --sound b.wav --every {each(1, 33, 1000)}").exit_code == 0
    expect saved("b.wav") == saved("a.wav")
  })
}

test "level ground is silent, and a default run on cobbles is clearly heard" with scenarios {
  with_tool(() => {
    write_lettered_picture(2400, 1, "0")
    expect run_command("cart height.ppm 1200,0 1200,64 --sound level.wav").exit_code == 0
    expect saved("level.wav")[44..] == List.filled(2 * 48 * 22, u8(0))

    expect run_command("lay out {small}") == CommandResult {}
    expect run_command("cart out/height.ppm 600,0 600,1200 --sound cart.wav").exit_code == 0
    samples = saved("cart.wav")[44..].chunks(2).map(pair => 256 * Int(i8.wrap(pair[1])) + pair[0])

    // That's from 30 to 15 dB below the loudest that a file can hold.
    expect 1000 < (samples.sum(sample => sample * sample) / samples.size).isqrt() < 6000
  })
}

test "however runs that save one sound overlap or fail, it's one of theirs or the old one"
    with scenarios {
  with_tool(() => {
    write_bump()
    runs = [1, 2, 3].map(i => "cart height.ppm 150,0 150,{200 * i} --speed 100000 --radius 0")
    for i, run in runs { expect run_command("{run} --sound {i}.wav").exit_code == 0 }

    write_file("cart.wav", saved("2.wav"))
    results = simulate(() => tasks.map_index(2, i => run_command("{runs[i]} --sound cart.wav")))
    is_new = [0, 1].any(i => saved("cart.wav") == saved("{i}.wav"))
    expect is_new or saved("cart.wav") == saved("2.wav")
    if results.any(result => result.exit_code == 0) { expect is_new }
  })
}
