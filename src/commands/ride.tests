// Runs `ride` on a simulated machine.
import server/scenarios { CommandResult, run_command, write_file }
import ../main { expect_refusal, with_tool }
import ./generated { PictureSide, Place, TileCount, TileSide, TireWidth, WheelRadius }
import ./picture_files { flat, lettered, read_16_bit, small, small_side, write_heights }
import ./tables { expect_table, heights_along, thousandths_from }

test "ride prints the very heights that lay saved" with scenarios {
  with_tool(() => {
    expect run_command("lay out {small} --pattern fans") == CommandResult {}
    heights = read_16_bit("out/height.ppm", small_side)

    // The path crosses one tile from left to right, and two from top to bottom.
    result = run_command("ride out/height.ppm -300,10 900,2410 --radius 0")
    expect result.exit_code == 0
    lines = result.stdout.lines()
    expect lines.size == 2 + 2 * small_side
    for step, line in lines[1..] {
      (column, row) = ((small_side * 3 / 4 + (step + 1) / 2) % small_side, step % small_side)
      mm = (F64(heights.level_at(column, row)) / 1000).to_fixed(3)
      expect line.ends_with(",{column},{row},{mm},{mm}")
    }
  })
}

test "ride takes a picture that has lost its comment, if it's given the tile's size"
    with scenarios {
  with_tool(() => {
    write_heights("edited.ppm", [], [16_705, 257, 514, 16_962])
    expect_refusal("ride edited.ppm 0,0 50,0", 1, "so give --tile")
    expect_table("ride edited.ppm 0,0 50,0 50,50 --tile 100 --radius 130", [
      "0.000,0,0,16.705,16.705",
      "50.000,1,0,0.257,6.962",
      "100.000,1,1,16.962,16.962",
    ])
  })
}

test "--tile overrules the size in the picture's header" with scenarios {
  with_tool(() => {
    write_heights("sized.ppm", ["tile 100 mm"], [16_705, 257, 514, 16_962])
    ride = "ride sized.ppm 0,0 100,0 --radius 0"
    expect run_command(ride).stdout.lines()[1..]
      == ["0.000,0,0,16.705,16.705", "50.000,1,0,0.257,0.257", "100.000,0,0,16.705,16.705"]
    expect run_command("{ride} --tile 200").stdout.lines()[1..]
      == ["0.000,0,0,16.705,16.705", "100.000,1,0,0.257,0.257"]
  })
}

test "ride reads a header whose parts are separated by spaces" with scenarios {
  with_tool(() => {
    (comment, scale) = each(("# tile 100 mm\n", ""), ("", " --tile 100"))
    write_file("spaced.ppm", "P6 {comment}2 2 65535\n000000AAAAAAZZZZZZaaaaaa")
    expect_table("ride spaced.ppm 0,0 50,0 --radius 0{scale}", [
      "0.000,0,0,12.336,12.336",
      "50.000,1,0,16.705,16.705",
    ])
  })
}

test "ride and cart read a header whose comments end in carriage returns" with scenarios {
  with_tool(() => {
    pixels = "000000AAAAAAZZZZZZaaaaaa"
    write_file("bare.ppm", "P6\r# tile 100 mm\r2 2\r65535\r{pixels}")
    expect_table("ride bare.ppm 0,0 0,50 50,50 --radius 0", [
      "0.000,0,0,12.336,12.336",
      "50.000,0,1,23.130,23.130",
      "100.000,1,1,24.929,24.929",
    ])

    write_file("mixed.ppm", "P6\r\n# edited\r# tile 200 mm\r\n2 2\n65535\n{pixels}")
    expect_table("ride mixed.ppm 0,0 100,0 --radius 0", [
      "0.000,0,0,12.336,12.336",
      "100.000,1,0,16.705,16.705",
    ])

    write_heights("height.ppm", ["tile 100 mm"], lettered("0AZa"))
    expect thousandths_from("cart bare.ppm 0,0 0,100")
      == thousandths_from("cart height.ppm 0,0 0,100")
  })
}

test "a ride over one tile ends at the height at which it began" with scenarios {
  with_tool(() => {
    write_heights("height.ppm", ["tile 100 mm"], flat(4, [(0, 3, 23_130)]))
    expect_table("ride height.ppm 0,0 0,100", [
      "0.000,0,0,12.336,22.087",
      "25.000,0,1,12.336,18.934",
      "50.000,0,2,12.336,22.087",
      "75.000,0,3,23.130,23.130",
      "100.000,0,0,12.336,22.087",
    ])
  })
}

test "a short leg is repeated as far as the wheel reaches" with scenarios {
  with_tool(() => {
    write_heights("height.ppm", ["tile 100 mm"], flat(5, [(3, 1, 23_130)]))
    expect_table("ride height.ppm 0,20 20,20 --radius 500", [
      "0.000,0,1,12.336,21.527",
      "20.000,1,1,12.336,21.527",
    ])
  })
}

test "each end carries on its own leg, and not one that stays in its pixel" with scenarios {
  with_tool(() => {
    write_heights("height.ppm", ["tile 100 mm"], flat(5, [(2, 3, 16_705), (3, 4, 23_130)]))
    expect_table("ride height.ppm 0,0 5,5 40,20 40,40 45,45", [
      "0.000,0,0,12.336,19.778",
      "22.361,1,1,12.336,15.534",
      "44.721,2,1,12.336,14.026",
      "64.721,2,2,12.336,16.038",
    ])
  })
}

test "a wheel that never leaves its pixel stands on the ground" with scenarios {
  with_tool(() => {
    write_heights("height.ppm", ["tile 100 mm"], flat(4, [(0, 3, 23_130)]))
    expect_table("ride height.ppm 0,0 0,24", ["0.000,0,0,12.336,12.336"])
  })
}

// Three of these pixels make 10 mm, though no float is a third of that.
test "a wheel feels a pixel that's exactly a radius away, on every tile" with scenarios {
  with_tool(() => {
    write_heights("height.ppm", ["tile 100 mm"], flat(30, [(0, 17, 23_130)]))
    lines = heights_along("ride height.ppm 0,0 0,300 --radius 10")
    expect [20, 50, 80].map(at => lines[at]) == List.filled(3, "0,20,12.336,13.130")
  })
}

test "a tire feels a pixel that's half its width away, and none further" with scenarios {
  with_tool(() => {
    ridge = List.filled_by(5, row => (2, row, u16(31_354)))
    write_heights("height.ppm", ["tile 100 mm"], flat(5, ridge + [(4, 1, 23_130), (1, 4, 16_705)]))
    expect_table("ride height.ppm 0,0 0,60 --tire {each(40, 79)}", [
      "0.000,0,0,12.336,22.463",
      "20.000,0,1,12.336,23.130",
      "40.000,0,2,12.336,22.463",
      "60.000,0,3,12.336,20.451",
    ])
    expect heights_along("ride height.ppm 0,0 0,60 --tire 39")[1] == "0,1,12.336,12.336"
    expect heights_along("ride height.ppm 0,0 0,60 --tire 1000")[1] == "0,1,12.336,31.354"

    // A path that never leaves its pixel ignores the tire.
    expect_table("ride height.ppm 0,0 0,19 --tire 1000", ["0.000,0,0,12.336,12.336"])
  })
}

test "a tire lies across each leg, and at a corner across the one that arrives" with scenarios {
  with_tool(() => {
    write_heights("height.ppm", ["tile 100 mm"], lettered("0123456789ABCDEFGHIJKLMNO"))
    expect_table("ride height.ppm 20,0 20,40 60,40 80,60 --tire 40 --radius 0", [
      "0.000,1,0,12.593,12.850",
      "20.000,1,1,13.878,14.135",
      "40.000,1,2,16.962,17.219",
      "60.000,2,2,17.219,18.504",
      "80.000,3,2,17.476,18.761",
      "108.284,4,3,19.018,19.018",
    ])
  })
}

test "a path may turn beyond the top left corner, on a tile that --tile has resized"
    with scenarios {
  with_tool(() => {
    write_heights("height.ppm", ["tile 100 mm"], lettered("0A2C45F789A1C3EF6H8JK0M2O"))
    expect_table(
      "ride height.ppm -5,-5 -30,-30 -130,-10 -130,50 --tile 200 --tire 80 --radius 300",
      [
        "0.000,4,4,20.303,20.303",
        "40.000,3,4,12.850,17.624",
        "80.000,2,4,19.789,19.789",
        "120.000,1,4,12.336,17.110",
        "160.000,1,0,16.705,16.705",
        "200.000,1,1,17.990,17.990",
      ],
    )
  })
}

test "a straight ride over whole tiles loops, and is the same as the middle of three" (
  side: PictureSide,
  levels: [u16; 36],
  tile: TileSide,
  start: (Place, Place),
  tiles: (TileCount, TileCount),
  radius: WheelRadius,
  width: TireWidth,
) with scenarios {
  with_tool(() => {
    tire = each(0, width)
    write_heights("any.ppm", ["tile {tile} mm"], levels[..side * side])
    ends = [-1, 0, 1, 2].map(lap => {
      "{start.0 + lap * tiles.0 * tile},{start.1 + lap * tiles.1 * tile}"
    })

    one = heights_along("ride any.ppm {ends[1]} {ends[2]} --radius {radius} --tire {tire}")
    three = heights_along("ride any.ppm {ends[0]} {ends[3]} --radius {radius} --tire {tire}")
    expect one.first() == one.last()
    expect one == three[one.size - 1..2 * one.size - 1]
  })
}

test "ride refuses a wrong picture or path" with scenarios {
  with_tool(() => {
    expect run_command("lay out {small}") == CommandResult {}
    expect_refusal("ride missing 0,0 0,9", 1, "no such file")
    expect_refusal("ride note 0,0 0,9", 1, "isn't a binary PPM")
    expect_refusal("ride out/color.ppm 0,0 0,9", 1, "16 bits")
    expect_refusal("ride out/puddle.ppm 0,0 0,9", 1, "doesn't say its tile's size")
    expect_refusal("ride out/height.ppm 0,0", 2, "at least two points")
    expect_refusal("ride out/height.ppm 0,0 5", 2, "such as 600,0")
    expect_refusal("ride out/height.ppm 0,0 0,1000001", 2, "such as 600,0")
    expect_refusal("ride out/height.ppm 0,0 0,9 --tire 1001", 2, "--tire: must be from 0 to 1000")
  })
}
