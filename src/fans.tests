const cubes = Sizes { low: 90, high: 110 }

test "a course ends on the outer arcs of the fans below, and the outermost is a half circle" {
  fan = Fan { tip: vec2(0, 0), span: 1000 }
  out = F32(each(100, 400, 750, 1000))
  expect (fan.place(out, 1) - vec2(500, 0)).length().is_near(500, 0.01)
  expect (fan.place(out, -1) - vec2(-500, 0)).length().is_near(500, 0.01)
  expect (fan.place(1000, out / 1000) - vec2(0, -500)).length().is_near(500, 0.01)
}

fn Blank.area(self) -> F32 {
  (@corners[2] - @corners[0]).cross(@corners[3] - @corners[1]).abs() / 2
}

test "the fans' blanks add up to the tile" (seed: u8) {
  var rng = random.new(seed)
  for side in [1000, 2400, 5000] {
    var area: F32 = 0
    for blank in blanks(side, cubes, cubes, edit rng) { area += blank.area() }
    expect 0.98 < area / F32(side * side) < 1.01
  }
}
