test "cargo stays on a bed that falls no faster than it would" {
  bed = [500, 500, 490, 470, 440, 440]
  expect carry(bed).map(cargo => cargo.height) == bed
  expect carry(bed).all(cargo => cargo.knock == 0)
}

test "cargo that's thrown up flies, and knocks when it comes down exactly on the bed" {
  states = carry([0, 30, 30, 30, 30, 30, 30, 30])
  expect states.map(cargo => cargo.height) == [0, 30, 50, 60, 60, 50, 30, 30]
  expect states.map(cargo => cargo.knock) == [0, 0, 0, 0, 0, 0, 20, 0]
}

test "a bed that rises to meet the cargo knocks it harder, and passes on its speed" {
  expect carry([100, 0, 200]).last() == Cargo { height: 200, speed: 200, knock: 220 }
}
