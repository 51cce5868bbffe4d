// Runs `lay` on a simulated machine.
import tasks
import server/scenarios { CommandResult, check_concurrent, read_file_bytes, run_command }
import ../design { Design, Pattern, Span }
import ../main { expect_refusal, files_and_folders, saved, with_files, with_tool }
import ../pictures { Picture }
import ../preview
import ../street
import ./picture_files { Samples, read_16_bit, read_8_bit, small, small_side }
import ./tables { expect_table }

// One for tests that make hundreds.
const tiny = "--tile 500 --length 90 --width 90 --pixels 4"

// What the pictures hold.

test "lay saves pictures of one size, and shine is the negative of roughness" with scenarios {
  with_tool(() => {
    expect run_command("lay out {small}") == CommandResult {}
    header = "P6\n# tile 1200 mm\n{small_side} {small_side}\n65535\n"
    expect saved("out/height.ppm").starts_with(header)
    expect saved("out/height.ppm").size == header.size + small_side * small_side * 6
    expect read_16_bit("out/puddle.ppm", small_side).bytes.size == small_side * small_side * 6
    expect read_8_bit("out/color.ppm", small_side).bytes.size == small_side * small_side * 3
    expect read_8_bit("out/shine.ppm", small_side).bytes
      == read_8_bit("out/roughness.ppm", small_side).bytes.map(level => 255 - level)
  })
}

test "each file holds its own map of the street that the options describe" with scenarios {
  with_tool(() => {
    pattern = each(Pattern.all)
    stones = "--pattern {pattern.name} --length 70-130 --width 60-90 --joint 9"
    tracks = "--track 50 --track 400 --track-width 180 --track-depth 17"
    weather = "--rain 1.5 --moss 80"
    expect run_command(
      "lay out --tile 700 --pixels {small_side} {stones} {tracks} {weather} --seed 5"
    ) == CommandResult {}
    made = street.build(Design {
      pattern,
      tile_mm: 700,
      pixels: small_side,
      length: Span { low: 70, high: 130 },
      width: Span { low: 60, high: 90 },
      joint: 9,
      track: [50, 400],
      track_width: 180,
      track_depth: 17,
      rain: 1.5,
      moss: 80,
      seed: 5,
    })

    lit = preview.render(made)
    heights = read_16_bit("out/height.ppm", small_side)
    depths = read_16_bit("out/puddle.ppm", small_side)
    colors = read_8_bit("out/color.ppm", small_side)
    previews = read_8_bit("out/preview.ppm", small_side)
    roughness = read_8_bit("out/roughness.ppm", small_side)
    shine = read_8_bit("out/shine.ppm", small_side)
    for y in 0..small_side {
      for x in 0..small_side {
        texel = made.texels.at(x, y)
        expect heights.level_at(x, y) == made.terrain.heights.at(x, y)
        expect depths.level_at(x, y) == made.terrain.depths.at(x, y)
        expect colors.rgb_at(x, y) == texel.color.le_bytes()[..3]
        expect previews.rgb_at(x, y) == lit[small_side * y + x].le_bytes()[..3]
        expect roughness.rgb_at(x, y).all(level => level == texel.roughness)
        expect shine.rgb_at(x, y).all(level => level == 255 - texel.roughness)
      }
    }
  })
}

test "in the saved pictures, rain darkens the street and shines just where it lies" with scenarios {
  with_tool(() => {
    options = "{small} --pattern {each("rows", "fans")}"
    expect run_command("lay dry {options} --rain 0") == CommandResult {}
    expect run_command("lay wet {options} --rain 1") == CommandResult {}
    depths = read_16_bit("wet/puddle.ppm", small_side)
    roughness = read_8_bit("wet/roughness.ppm", small_side)
    shine = read_8_bit("wet/shine.ppm", small_side)
    dry = read_8_bit("dry/color.ppm", small_side)
    wet = read_8_bit("wet/color.ppm", small_side)
    var wet_pixels = 0
    for y in 0..small_side {
      for x in 0..small_side {
        is_wet = depths.level_at(x, y) > 0
        expect is_wet == (roughness.rgb_at(x, y)[0] < 16)
        expect is_wet == (shine.rgb_at(x, y)[0] > 239)
        if is_wet {
          expect wet.rgb_at(x, y)[1] < dry.rgb_at(x, y)[1]
          wet_pixels += 1
        }
      }
    }

    expect 100 < wet_pixels < small_side * small_side / 2
  })
}

// How strongly a picture's green goes with the stones and joints of the height picture, when it's
// laid on that in some way.
fn likeness(heights: Samples, picture: Samples, laid: fn(Int, Int) -> (Int, Int)) -> Int {
  var total = 0
  for y in 0..heights.side {
    for x in 0..heights.side {
      around = [(-1, 0), (1, 0), (0, -1), (0, 1)]
      relief = around.sum(((i, j)) => heights.level_at(x, y) - heights.level_at(x + i, y + j))
      (column, row) = laid(x, y)
      total += relief * picture.rgb_at(column, row)[1]
    }
  }

  total
}

test "the saved pictures fit the height picture better than if moved, turned or mirrored"
    with scenarios {
  with_tool(() => {
    options = "--pattern {each("rows", "fans")} --seed {each(1..=3)} --rain 0"
    expect run_command("lay out {small} {options}") == CommandResult {}
    heights = read_16_bit("out/height.ppm", small_side)
    far = small_side - 1
    for name in ["color", "shine", "preview"] {
      picture = read_8_bit("out/{name}.ppm", small_side)
      others = [
        likeness(heights, picture, (x, y) => (x - 1, y)),
        likeness(heights, picture, (x, y) => (x + 1, y)),
        likeness(heights, picture, (x, y) => (x, y - 1)),
        likeness(heights, picture, (x, y) => (x, y + 1)),
        likeness(heights, picture, (x, y) => (far - x, y)),
        likeness(heights, picture, (x, y) => (x, far - y)),
        likeness(heights, picture, (x, y) => (far - x, far - y)),
        likeness(heights, picture, (x, y) => (y, x)),
        likeness(heights, picture, (x, y) => (far - y, x)),
        likeness(heights, picture, (x, y) => (y, far - x)),
        likeness(heights, picture, (x, y) => (far - y, far - x)),
      ]
      as_saved = likeness(heights, picture, (x, y) => (x, y))

      // Rows that are moved or mirrored sideways keep their long joints, and so over half of it.
      for other in others { expect max(other, 0) < as_saved * 4 / 5 }
    }
  })
}

test "a seed repeats its street, and another seed doesn't" with scenarios {
  with_tool(() => {
    for arguments in ["a --seed 7", "b --seed 7", "c --seed 8"] {
      expect run_command("lay {arguments} {small}") == CommandResult {}
    }

    for picture in Picture.all {
      expect saved("a/{picture.name}.ppm") == saved("b/{picture.name}.ppm")
      expect saved("a/{picture.name}.ppm") != saved("c/{picture.name}.ppm")
    }
  })
}

test "in the saved pictures, no water has a lower place beside it" with scenarios {
  with_tool(() => {
    options = "--pattern {each("rows", "fans")} --rain {each("0.5", "3", "1000")}"
    limit = each("", " --puddle-depth 4")
    expect run_command("lay out {small} {options}{limit}") == CommandResult {}
    heights = read_16_bit("out/height.ppm", small_side)
    depths = read_16_bit("out/puddle.ppm", small_side)
    expect depths.bytes.any(byte => byte > 0)
    for y in 0..small_side {
      for x in 0..small_side {
        if depths.level_at(x, y) == 0 { continue }
        surface = heights.level_at(x, y) + depths.level_at(x, y)
        for i in 0..9 {
          (near_x, near_y) = (x + i % 3 - 1, y + i / 3 - 1)
          expect heights.level_at(near_x, near_y) + depths.level_at(near_x, near_y) >= surface
        }
      }
    }
  })
}

// The folder that they're saved in.

test "lay saves in a folder whose path ends in a dot" with scenarios {
  with_tool(() => {
    options = "--pattern fans --pixels 25 --rain 0 --moss 0 --track-depth 0"
    expect run_command("lay street/. {options}") == CommandResult {}
    expect_table("ride street/height.ppm 0,0 0,480 --radius 0", [
      "0.000,0,0,42.916,42.916",
      "96.000,0,1,44.353,44.353",
      "192.000,0,2,46.295,46.295",
      "288.000,0,3,45.620,45.620",
      "384.000,0,4,48.569,48.569",
      "480.000,0,5,49.298,49.298",
    ])
  })
}

// Each is a way to stay in a folder.
table Detour | text: Str {
  slash      | "/"
  dot        | "/."
}

type Detours = List<Detour> where it.size <= 3

fn spelled(detours: Detours) -> Text { detours.map(detour => detour.text).join("") }

test "however a folder is spelled, lay saves the same six pictures in it" (
  before: Detours,
  after: Detours,
  is_new: Bool,
) with scenarios {
  with_tool(() => {
    expect run_command("lay plain {tiny}") == CommandResult {}
    if not is_new {
      expect run_command("lay out {tiny} --seed 2") == CommandResult {}
    }

    expect run_command("lay .{spelled(before)}/out{spelled(after)} {tiny}") == CommandResult {}
    expect run_command("lay .{spelled(after)} {tiny}") == CommandResult {}
    for picture in Picture.all {
      name = "{picture.name}.ppm"
      expect saved("out/{name}") == saved("plain/{name}") and saved(name) == saved("plain/{name}")
    }
  })
}

test "a run that fails leaves no mix of two streets" with scenarios {
  // The last picture can't be replaced, since it's a folder.
  files = [("out/color.ppm", "old"), ("out/preview.ppm/kept", ""), ("out/notes", "mine")]
  with_files(files.map(x => (x.0, x.1.bytes)), () => {
    expect_refusal("lay out {small}", 1, "preview.ppm")
    expect Picture.all.all(
      picture => picture is :preview or read_file_bytes("out/{picture.name}.ppm") is none
    )
    expect saved("out/notes") == "mine".bytes
  })
}

test "two runs that save in one folder at once leave one street" with scenarios {
  with_tool(() => check_concurrent("lay out {tiny} --seed 1", "lay out {tiny} --seed 2"))
}

test "two runs that spell one folder differently take turns" with scenarios {
  (first, second) = each(("out/.", "out"), ("./out/", "out/./."))
  with_tool(() => {
    for folder in [first, second] {
      expect run_command("lay {folder} {tiny}") == CommandResult {}
    }

    check_concurrent("lay {first} {tiny} --seed 1", "lay {second} {tiny} --seed 2")
  })
}

test "however runs overlap, stop or fail, the pictures that are left are of one street"
    with scenarios {
  with_tool(() => {
    for seed in 0..4 {
      expect run_command("lay {seed} {tiny} --seed {seed}") == CommandResult {}
    }

    expect run_command("lay out {tiny} --seed 3") == CommandResult {}
    results =
      simulate(() => tasks.map_index(3, seed => run_command("lay out {tiny} --seed {seed}")))

    left = Picture.all.filter(picture => read_file_bytes("out/{picture.name}.ppm") is not none)
    expect [0, 1, 2, 3].any(seed => {
      left.all(picture => saved("out/{picture.name}.ppm") == saved("{seed}/{picture.name}.ppm"))
    })

    if results.all(result => result.exit_code == 0) { expect left.size == Picture.all.size }
  })
}

// What's refused.

// The refusal leaves an older street as it was, and makes no folder for a new one.
fn expect_not_laid(options: Str, message: Str) {
  expect run_command("lay older {tiny}") == CommandResult {}
  before = files_and_folders()
  for folder in ["older", "new"] { expect_refusal("lay {folder} {options}", 2, message) }
  expect files_and_folders() == before
}

test "lay refuses what it can't do" with scenarios {
  with_tool(() => {
    expect_refusal("lay out --pixels 0", 2, "--pixels: must be from 1 to 16384")
    expect_refusal("lay out --length 200-100", 2, "a range such as 120-180")
    expect_refusal("lay out --tile 1000", 2, "at least five times the largest stone")
    expect_refusal("lay out --track 2401", 2, "--track must be from 0")
    expect_refusal("lay out --track-depth 31", 2, "must be from 0 to 30")
    for rain in ["-1", "nan", "1e9"] { expect_refusal("lay out --rain {rain}", 2, "--rain") }
    expect_refusal("lay note {small}", 1, "note")
  })
}

test "a joint may be as wide as the smallest stone, and no wider" with scenarios {
  with_tool(() => {
    stones = "--pixels 64 --length 60-90 --width 30-50"
    expect run_command("lay street {stones} --joint 30") == CommandResult {}

    rule = "--joint must be no wider than the smallest stone"
    expect_not_laid("{stones} --joint 31", rule)
    expect_not_laid("--pixels 64 --pattern fans --joint 81", rule)
    expect_not_laid("--length 10 --width 10 --joint 200 --pixels 512", rule)
    expect_not_laid("--pattern fans --length 30 --width 30 --joint 100", rule)
  })
}

test "a street of more than 2000000 stones is refused before any is laid" with scenarios {
  with_tool(() => {
    rule = "more than 2000000 stones, so choose a smaller tile or larger stones"

    // `note` is a file, so if this were allowed, it would stop short of using up the memory.
    expect_refusal("lay note --tile 100000 --length 10 --width 10", 2, rule)
    expect_not_laid("--pixels 64 --tile 14143 --length 10 --width 10 --joint 0", rule)
  })
}

test "stones may be 30 times as long as wide, or as wide as long, and no more" with scenarios {
  with_tool(() => {
    expect run_command("lay street --pixels 64 --length 200-400 --width 10") == CommandResult {}
    expect run_command("lay street --pixels 64 --length 10 --width 200-400") == CommandResult {}

    rule = "neither --length nor --width may be more than 30 times the other"
    expect_not_laid("--pixels 64 --length 4000 --width 10 --tile 20100", rule)
    expect_not_laid("--pixels 64 --length 200-401 --width 10", rule)
    expect_not_laid("--pixels 64 --pattern fans --width 2851 --tile 15000", rule)
    expect_not_laid("--pixels 64 --pattern fans --length 470 --width 10 --joint 10", rule)
  })
}

test "thin stones that break another rule too are refused for that one" with scenarios {
  with_tool(() => {
    thin = "lay note --length 400 --width 10"
    expect_refusal("{thin} --tile 2000", 2, "at least five times the largest stone")
    expect_refusal("{thin} --joint 11", 2, "--joint must be no wider")
    expect_refusal("{thin} --joint 0 --tile 100000", 2, "more than 2000000 stones")
    expect_refusal("{thin} --track 2401", 2, "--track must be from 0")
    expect_refusal("{thin} --moss 101", 2, "--moss: must be from 0 to 100")
    expect_refusal("{thin} extra", 2, "too many arguments")
    expect_refusal("lay --length 400 --width 10", 2, "too few arguments")
  })
}

// --puddle-depth.

test "--puddle-depth applies after the drying, and water may be just that deep" with scenarios {
  with_tool(() => {
    (mm, depth) = each((3, "3.000"), (9, "8.800"))
    expect run_command("lay street --pixels 1 --rain 10 --puddle-depth {mm}") == CommandResult {}
    expect_table("ride street/puddle.ppm 0,0 0,1 --tile 2400 --radius 0", [
      "0.000,0,0,{depth},{depth}",
    ])
  })
}

test "--puddle-depth 0 leaves nothing of a flood" with scenarios {
  with_tool(() => {
    expect run_command("lay street --pixels 4 --rain 1000 --puddle-depth 0") == CommandResult {}
    expect_table("ride street/puddle.ppm 600,0 600,1800 --tile 2400 --radius 0", [
      "0.000,1,0,0.000,0.000",
      "600.000,1,1,0.000,0.000",
      "1200.000,1,2,0.000,0.000",
      "1800.000,1,3,0.000,0.000",
    ])
  })
}

test "under pixels that are eight stones across, the heights and limited puddles are as recorded"
    with scenarios {
  with_tool(() => {
    options = "--pixels 25 --length 12 --width 12 --joint 0 --rain 5 --puddle-depth 6"
    expect run_command("lay street {options}") == CommandResult {}
    expect_table("ride street/height.ppm 576,1152 576,1632 --radius 0", [
      "0.000,6,12,28.906,28.906",
      "96.000,6,13,29.624,29.624",
      "192.000,6,14,30.041,30.041",
      "288.000,6,15,29.110,29.110",
      "384.000,6,16,27.824,27.824",
      "480.000,6,17,26.109,26.109",
    ])
    expect_table("ride street/puddle.ppm 576,1152 576,1632 --radius 0 --tile 2400", [
      "0.000,6,12,3.203,3.203",
      "96.000,6,13,2.485,2.485",
      "192.000,6,14,2.068,2.068",
      "288.000,6,15,2.999,2.999",
      "384.000,6,16,4.285,4.285",
      "480.000,6,17,6.000,6.000",
    ])
  })
}

fn expect_same_pictures(options: Str, others: Str) {
  expect run_command("lay a {small} {options}") == CommandResult {}
  expect run_command("lay b {small} {others}") == CommandResult {}
  for picture in Picture.all {
    expect saved("a/{picture.name}.ppm") == saved("b/{picture.name}.ppm")
  }
}

test "a puddle depth of 0 is like no rain, and one that no water is over changes nothing"
    with scenarios {
  with_tool(() => {
    expect_same_pictures("--rain 5 --puddle-depth 0", "--rain 0")
    expect_same_pictures("--rain 5 --puddle-depth 65", "--rain 5")
  })
}

test "in the saved pictures, a puddle depth is kept, adds no water and changes no height"
    with scenarios {
  with_tool(() => {
    options = "{small} --pattern {each("rows", "fans")} --rain {each(1, 1000)}"
    expect run_command("lay deep {options}") == CommandResult {}
    expect run_command("lay shallow {options} --puddle-depth 4") == CommandResult {}
    expect saved("shallow/height.ppm") == saved("deep/height.ppm")
    deep = read_16_bit("deep/puddle.ppm", small_side)
    shallow = read_16_bit("shallow/puddle.ppm", small_side)
    var deepest = 0
    for y in 0..small_side {
      for x in 0..small_side {
        expect shallow.level_at(x, y) <= deep.level_at(x, y)
        deepest = max(deepest, shallow.level_at(x, y))
      }
    }

    expect deepest == 4000
  })
}

test "--puddle-depth is in the help, and is a whole number from 0 to 65" with scenarios {
  with_tool(() => {
    expect run_command("lay --help").stdout.contains("--puddle-depth MM")
    for wrong in ["66", "2.5", "-1", "deep", "99999999999999999999"] {
      expect_not_laid("--pixels 4 --puddle-depth {wrong}", "--puddle-depth")
    }

    expect_not_laid("--pixels 4 --puddle-depth", "--puddle-depth")
  })
}
