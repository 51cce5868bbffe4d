fn Blank.holds(self, x: F32, y: F32) -> Bool {
  (first, opposite) = (@corners[0], @corners[2])
  (x - first.x).floor_mod(1000) < opposite.x - first.x
    and (y - first.y).floor_mod(1000) < opposite.y - first.y
}

test "the blanks cover the tile exactly once, in the sizes asked for" (seed: u8, x: u16, y: u16) {
  var rng = random.new(seed)
  laid = blanks(1000, Sizes { low: 120, high: 200 }, Sizes { low: 90, high: 110 }, edit rng)
  expect laid.count(blank => blank.holds(F32(x % 1000) + 0.5, F32(y % 1000) + 0.5)) == 1
  for blank in laid {
    size = blank.corners[2] - blank.corners[0]
    expect 120 <= size.x <= 200 and 90 <= size.y <= 110
  }
}

test "stones of one size make a running bond, across the edge too" {
  var rng = random.new(each(0..10))
  laid = blanks(1000, Sizes { low: 200, high: 200 }, Sizes { low: 100, high: 100 }, edit rng)
  expect laid.size == 50
  for course in 0..10 {
    shift = laid[course * 5].corners[0].x - laid[(course + 1) % 10 * 5].corners[0].x
    expect 40 <= shift.floor_mod(200) <= 160
  }
}

test "a long course is judged nearly as if all joints were compared" (seed: Int) {
  var rng = random.new(seed)
  sizes = Sizes { low: 120, high: 200 }
  courses = List.filled_by(2, _ => staggered_joints(30_000, sizes, [], edit rng))
  for joint in courses[0] {
    var all: F32 = 0
    for other in courses[1] {
      gap = (joint - other).floor_mod(30_000)
      all += 1 / F32(min(gap, 30_000 - gap) + 10).powi(2)
    }

    expect (crowding([joint, joint], courses[1..], 30_000) / all).is_near(1, 0.02)
  }
}
