import ./cargo { Cargo }

fn pose(left: u16, right: u16) -> Pose {
  Pose { front_left: left, front_right: right, rear_left: left, rear_right: right }
}

// The wheels keep still. Each knock is a time and a speed.
fn knocked(end: Int, knocks: [(Int, Int)]) -> List<i16> {
  var states = List.filled(end + 1, Cargo { height: 500 })
  for (ms, knock) in knocks { states[ms].knock = knock }
  record(Run { poses: List.filled(end + 1, pose(900, 100)), cargo: states })
}

// The sides take turns to be `step` higher, so the bed keeps its height.
fn rocked(end: Int, step: u16) -> List<i16> {
  record(run_of(List.filled_by(end + 1, ms => if ms % 2 == 0 {
    pose(step, 0)
  } else {
    pose(0, step)
  })))
}

fn run_of(poses: [Pose]) -> Run { Run { poses, cargo: cargo.carry(poses.map(at => at.bed())) } }

fn power(samples: [i16]) -> Int { samples.sum(sample => Int(sample) * sample) / samples.size }

// About the pitch in hertz, from how often the sound crosses 0.
fn pitch(samples: [i16]) -> Int {
  rises = List.filled_by(samples.size - 1, i => samples[i] < 0 <= samples[i + 1])
  48_000 * rises.count(does => does) / samples.size
}

test "a cart that keeps still is silent, even if it leans" {
  expect knocked(7, []) == List.filled(7 * 48, i16(0))
}

test "wheels rumble low, and louder as they move faster, even under a bed that keeps its height" {
  powers = [u16(1), 10, 100, 1000, 10_000].map(step => power(rocked(300, step)))
  expect powers[0] > 0 and [1, 2, 3, 4].all(i => powers[i] > powers[i - 1])
  expect 60 < pitch(rocked(300, 100)) < 300
}

test "a knock clacks at its time, high and briefly, and a harder one is louder" {
  samples = knocked(100, [(20, 100)])
  expect samples.find_where(sample => sample != 0) == 48 * 20 + 1
  expect pitch(samples[48 * 20..48 * 30]) > 800 and samples[48 * 60..].all(sample => sample == 0)

  powers = [1, 2, 40, 41, 500, 5000, 50_000, 140_000].map(knock => power(knocked(50, [(5, knock)])))
  for i in 1..powers.size { expect powers[i] > powers[i - 1] > 0 }
}

test "a knock at the very end rings from the start, however short the run is" {
  end = each(1, 3, 25, 60)
  once = knocked(end, [(end, 300)])
  expect power(once) > 0

  // That's how the last of many laps sounds, where there's nothing to wrap. Sums may round apart.
  laps = knocked(50 * end + 40, List.filled_by(50, lap => ((lap + 1) * end, 300)))
  for i, sample in once { expect (Int(sample) - laps[48 * 49 * end + i]).abs() <= 1 }
}

test "the rumble steps no further from its end to its start than it does elsewhere" {
  samples = rocked(each(10, 50, 200, 402), 200)
  steps = List.filled_by(samples.size - 1, i => (Int(samples[i + 1]) - samples[i]).abs())
  expect steps.any(step => step >= (Int(samples[0]) - samples[samples.size - 1]).abs())
}

test "the most violent run comes nowhere near the limit, where its peaks would flatten" {
  poses = List.filled_by(500, ms => if ms % 2 == 0 { pose(65_535, 65_535) } else { pose(0, 0) })
  states = List.filled_by(500, ms => Cargo { height: 65_535, knock: ms % 2 * 140_000 })
  expect record(Run { poses, cargo: states }).all(sample => -31_000 < sample < 31_000)
}
