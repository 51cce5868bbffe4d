// Runs `cart` on a simulated machine.
import tasks
import server/scenarios { CommandResult, run_command, write_file }
import ../main { expect_refusal, files_and_folders, saved, with_tool }
import ../tire { Tire }
import ../trip
import ../wheel
import ./generated { PictureSide, Place, TileCount, TileSide }
import ./picture_files { lettered, small, write_heights }
import ./tables { expect_timeline, thousandths_from }

// The left wheels go over the one bump of this ground, each in its turn, if its tile is 200 mm.
const bump = lettered("0000000000080000")

const over_bump =
  "cart height.ppm 100,0 100,200 --gauge 100 --wheelbase 100 --radius 0 --speed 2000"

test "a cart on level ground keeps still, and its last line is the run's end" with scenarios {
  with_tool(() => {
    write_heights("height.ppm", ["tile 2400 mm"], lettered("0"))
    expect_timeline("cart height.ppm 1200,0 1200,64", [
      "0,12.336,12.336,12.336,12.336,12.336,0.000,0.000,0.000,0",
      "10,12.336,12.336,12.336,12.336,12.336,0.000,0.000,0.000,0",
      "20,12.336,12.336,12.336,12.336,12.336,0.000,0.000,0.000,0",
      "22,12.336,12.336,12.336,12.336,12.336,0.000,0.000,0.000,0",
    ])
  })
}

test "a bump tilts the cart and throws the cargo, whose knocks show between lines" with scenarios {
  with_tool(() => {
    write_heights("height.ppm", ["tile 200 mm"], bump)
    expect_timeline(over_bump, [
      "0,12.336,12.336,12.336,12.336,12.336,0.000,0.000,0.000,0",
      "10,13.158,12.336,12.336,12.336,12.542,0.235,0.235,0.000,0",
      "20,13.981,12.336,12.336,12.336,12.747,0.471,0.471,0.000,0",
      "30,13.981,12.336,12.336,12.336,12.747,0.471,0.471,0.053,0",
      "40,13.158,12.336,12.336,12.336,12.542,0.235,0.235,0.000,40",
      "50,12.336,12.336,12.336,12.336,12.336,0.000,0.000,0.000,0",
      "60,12.336,12.336,13.158,12.336,12.542,0.235,-0.235,0.000,0",
      "70,12.336,12.336,13.981,12.336,12.747,0.471,-0.471,0.000,0",
      "80,12.336,12.336,13.981,12.336,12.747,0.471,-0.471,0.053,0",
      "90,12.336,12.336,13.158,12.336,12.542,0.235,-0.235,0.000,40",
      "100,12.336,12.336,12.336,12.336,12.336,0.000,0.000,0.000,0",
    ])
    expect_timeline("{over_bump} --every 40 --sound cart.wav", [
      "0,12.336,12.336,12.336,12.336,12.336,0.000,0.000,0.000,0",
      "40,13.158,12.336,12.336,12.336,12.542,0.235,0.235,0.000,40",
      "80,12.336,12.336,13.981,12.336,12.747,0.471,-0.471,0.053,0",
      "100,12.336,12.336,12.336,12.336,12.336,0.000,0.000,0.000,40",
    ])
  })
}

test "a cart drives at a slant" with scenarios {
  with_tool(() => {
    write_heights("height.ppm", ["tile 100 mm"], lettered("0A2C45F789A1C3EF6H8JK0M2O"))
    options = "--gauge 45 --wheelbase 70 --radius 100 --speed 1300"
    expect_timeline("cart height.ppm 10,-20 -30,10 {options}", [
      "0,17.219,17.771,18.504,17.990,17.871,-0.024,-0.615,0.000,0",
      "10,15.901,18.806,19.163,18.649,18.130,-1.522,-1.271,0.000,0",
      "20,14.715,19.743,19.710,19.301,18.367,-2.938,-1.863,0.012,0",
      "30,16.033,18.820,18.128,19.829,18.203,-2.855,-1.270,0.000,28",
      "39,17.219,17.990,16.705,20.303,18.054,-2.779,-0.736,0.000,0",
    ])
  })
}

test "a cart drives to the left, over a picture whose size is given by --tile" with scenarios {
  with_tool(() => {
    write_heights("height.ppm", [], lettered("0A2C45F789A1C3EF6H8JK0M2O"))
    options = "--tile 100 --gauge 60 --wheelbase 40 --tire 0 --radius 40 --speed 2000 --every 15"
    expect_timeline("cart height.ppm 70,50 -10,50 {options}", [
      "0,19.789,14.135,20.303,14.649,17.219,5.383,-0.736,0.000,0",
      "15,16.853,15.806,17.367,14.264,16.073,1.981,0.736,0.000,278",
      "30,20.303,14.649,14.430,17.990,16.843,1.000,1.813,0.572,0",
      "40,14.944,14.392,19.275,13.621,15.558,2.961,-2.548,1.567,0",
    ])
  })
}

test "cart refuses a wrong picture, run or option, and changes no file" with scenarios {
  with_tool(() => {
    write_heights("height.ppm", ["tile 200 mm"], bump)
    write_heights("edited.ppm", [], bump)
    write_file("older.wav", "an older sound")
    before = files_and_folders()
    for (arguments, exit_code, message) in [
      ("missing 0,0 0,9", 1, "no such file"),
      ("note 0,0 0,9", 1, "isn't a binary PPM"),
      ("edited.ppm 0,0 0,9", 1, "so give --tile"),
      ("height.ppm 5,5 5,5", 2, "points must differ"),
      ("missing 5,5 5,5", 2, "points must differ"),
      ("height.ppm 0,0 0,6001 --speed 10", 2, "600000"),
      ("height.ppm 0,0", 2, "too few arguments"),
      ("height.ppm 0,0 0,9 9,9", 2, "too many arguments"),
      ("height.ppm 0,0 0,1000001", 2, "such as 600,0"),
      ("height.ppm 0,0 0,9 --tire 1001", 2, "--tire: must be from 0 to 1000"),
      ("height.ppm 0,0 0,9 --gauge 0", 2, "--gauge: must be from 1 to 10000"),
      ("height.ppm 0,0 0,9 --wheelbase 10001", 2, "--wheelbase: must be from 1 to 10000"),
      ("height.ppm 0,0 0,9 --speed 0", 2, "--speed: must be from 1 to 100000"),
      ("height.ppm 0,0 0,9 --every 0", 2, "--every: must be from 1 to 1000"),
    ] {
      for saving in ["", " --sound older.wav", " --sound new.wav"] {
        expect_refusal("cart {arguments}{saving}", exit_code, message)
      }
    }

    expect_refusal("{over_bump} --sound height.ppm", 2, "--sound is the height picture")
    expect_refusal("{over_bump} --sound missing/cart.wav", 1, "missing/cart.wav")
    expect files_and_folders() == before
  })
}

test "over whole tiles, a cart's wheels, bed, roll and pitch end as they began" (
  side: PictureSide,
  levels: [u16; 36],
  tile: TileSide,
  start: (Place, Place),
  tiles: (TileCount, TileCount),
  radius: wheel.Radius,
  tire: Tire,
  gauge: trip.WheelDistance,
  wheelbase: trip.WheelDistance,
) with scenarios {
  if tiles == (0, 0) { return }

  with_tool(() => {
    write_heights("any.ppm", ["tile {tile} mm"], levels[..side * side])
    points = "{start.0},{start.1} {start.0 + tiles.0 * tile},{start.1 + tiles.1 * tile}"
    wheels = "--radius {radius} --tire {tire}"
    frame = "--gauge {gauge} --wheelbase {wheelbase}"
    lines = thousandths_from("cart any.ppm {points} {wheels} {frame}")
    expect lines[0][1..8] == lines[lines.size - 1][1..8]
  })
}

test "a cart's defaults are those that README.md gives" with scenarios {
  with_tool(() => {
    expect run_command("lay out {small}") == CommandResult {}
    command = "cart out/height.ppm 0,0 300,1200"
    defaults = "--radius 300 --tire 50 --gauge 1200 --wheelbase 1800 --speed 3000 --every 10"
    expect thousandths_from(command) == thousandths_from("{command} {defaults}")
  })
}

test "a run's sound has 48 samples a millisecond, and is the same whatever --every is"
    with scenarios {
  with_tool(() => {
    write_heights("height.ppm", ["tile 200 mm"], bump)
    expect run_command("{over_bump} --sound a.wav") == run_command(over_bump)
    expect saved("a.wav").size == 44 + 2 * 48 * 100 and saved("a.wav").le32(24) == 48_000
    expect saved("a.wav")[44..].any(byte => byte != 0)

    expect run_command("{over_bump} --sound b.wav --every {each(1, 33, 1000)}").exit_code == 0
    expect saved("b.wav") == saved("a.wav")
  })
}

test "level ground is silent, and a default run on cobbles is clearly heard" with scenarios {
  with_tool(() => {
    write_heights("height.ppm", ["tile 2400 mm"], lettered("0"))
    expect run_command("cart height.ppm 1200,0 1200,64 --sound level.wav").exit_code == 0
    expect saved("level.wav")[44..] == List.filled(2 * 48 * 22, u8(0))

    expect run_command("lay out {small}") == CommandResult {}
    expect run_command("cart out/height.ppm 600,0 600,1200 --sound cart.wav").exit_code == 0
    samples = saved("cart.wav")[44..].chunks(2).map(pair => 256 * Int(i8.wrap(pair[1])) + pair[0])

    // That's from 30 to 15 dB below the loudest that a file can hold.
    expect 1000 < (samples.sum(sample => sample * sample) / samples.size).isqrt() < 6000
  })
}

test "however runs that save one sound overlap or fail, it's one of theirs or the old one"
    with scenarios {
  with_tool(() => {
    write_heights("height.ppm", ["tile 200 mm"], bump)
    runs = [1, 2, 3].map(i => "cart height.ppm 150,0 150,{200 * i} --speed 100000 --radius 0")
    for i, run in runs { expect run_command("{run} --sound {i}.wav").exit_code == 0 }

    write_file("cart.wav", saved("2.wav"))
    results = simulate(() => tasks.map_index(2, i => run_command("{runs[i]} --sound cart.wav")))
    is_new = [0, 1].any(i => saved("cart.wav") == saved("{i}.wav"))
    expect is_new or saved("cart.wav") == saved("2.wav")
    if results.any(result => result.exit_code == 0) { expect is_new }
  })
}
