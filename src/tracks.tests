import shading { vec2 }

fn wear_at(design: Design, x: F32, y: F32) -> Wear {
  var rng = random.new(design.seed)
  Tracks(design, edit rng).wear(design.tile().point_at(vec2(x, y)))
}

test "a track wears its own strip and no more, even over the edge" (seed: Int, y: u8) {
  design = Design { track: [30, 1000], track_width: 300, track_depth: 20, seed }
  along = F32(y) * 10
  for x in [30, 1000] { expect 11 < wear_at(design, F32(x), along).sunk <= 20 }
  expect wear_at(design, 2390, along).sunk > 5
  for x in [220, 600, 810, 1800, 2240] {
    expect wear_at(design, F32(x), along) == Wear { sunk: 0, polish: 0 }
  }
}

test "there are two tracks unless others are named, and none at a depth of 0" {
  x = F32(each(600, 1800))
  expect wear_at(Design {}, x, 0).polish > 0.9
  expect wear_at(Design { track_depth: 0 }, x, 0) == Wear { sunk: 0, polish: 0 }
}
