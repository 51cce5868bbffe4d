import ./blanks { meter, rectangle }

const flawless = Flaws { ragged: 0, lumps: 0 }

// A stone that reaches 80 mm to each side and 55 mm up and down.
fn carve(seed: Int) -> Carving {
  var rng = random.new(seed)
  Carving.of(Stone.of(rectangle(170, 120), meter, 10), meter, edit rng) else panic("it's whole")
}

test "a stone is domed, and comes down to the sand at its edge" (seed: Int, ragged: i8) {
  carving = carve(seed)
  crown = carving.face(vec2(0, 0), flawless, 0).height
  expect 10 < crown < 15
  for side in [vec2(70, 0), vec2(0, 45)] {
    expect carving.face(side, flawless, 0).height + carving.face(-side, flawless, 0).height
      < 1.9 * crown
  }

  flaws = Flaws { ragged: F32(ragged) / 128, lumps: 1 }
  for edge in [vec2(80.01, 0), vec2(-80.01, 20), vec2(30, 55.01), vec2(78, -53)] {
    expect carving.face(edge, flaws, 0).height == 0
  }
}

test "nearly every stone has a chip that shows, and none reaches its crown" {
  var chipped = 0
  for seed in 0..100 {
    carving = carve(seed)
    expect carving.face(vec2(0, 0), flawless, 0).chipped == 0
    faces = List.filled_by(400, i => {
      carving.face(vec2(F32(i % 20) * 8 - 76, F32(i / 20) * 5.5 - 52), flawless, 0)
    })

    if faces.any(face => face.height > 0 and face.chipped == 1) { chipped += 1 }
  }

  expect chipped >= 95
}

test "wheels flatten a crown" (seed: Int) {
  carving = carve(seed)
  expect carving.face(vec2(0, 0), flawless, 1).height
    < carving.face(vec2(0, 0), flawless, 0).height - 1
}
