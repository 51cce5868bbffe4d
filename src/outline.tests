import ./blanks { meter, rectangle }

fn outline_of(length: F32, width: F32) -> Outline? {
  Outline.of(Stone.of(rectangle(length, width), meter, 10), meter, 20)
}

test "depth is the distance from the rounded edge" {
  outline = outline_of(210, 110) else panic("it's a whole stone")
  expect outline.depth(vec2(0, 0)).is_near(50, 0.01)
  expect outline.depth(vec2(-95, 0)).is_near(5, 0.01)
  expect outline.depth(vec2(0, 53)).is_near(-3, 0.01)
  expect outline.depth(vec2(80 + 12, 30 + 16)).is_near(0, 0.01)
}

test "a thin stone is rounded less, and a splinter is left out" {
  expect outline_of(210, 40)?.radius == 10
  expect outline_of(210, 15) is none
}
