// The table that `cart` prints, which samples a run.
import ./cargo { Cargo }
import ./cart { Cart, Interval, Run }
import ./scale { to_mm }

// The knock is the hardest since the line before.
data Line { ms: Int, knock: Int }

fn lines_of(states: [Cargo], interval: Interval) -> List<Line> {
  // No knock is hidden, except by one at least as hard, and none is made up.
  claim every ms, state in states {
    any line in result { ms <= line.ms and state.knock <= line.knock }
  }

  claim every line in result {
    line.knock == 0 or any state in states { state.knock == line.knock }
  }

  var lines = List<Line>(), knock = 0
  for ms, state in states {
    invariant every earlier in 0..ms {
      (ms < states.size and states[earlier].knock <= knock)
        or any line in lines { earlier <= line.ms and states[earlier].knock <= line.knock }
    }

    knock = max(knock, state.knock)
    if ms % interval == 0 or ms == states.size - 1 {
      lines.push(Line { ms, knock })
      knock = 0
    }
  }

  lines
}

// Passes on the lines of a CSV table.
pub fn write<E>(options: Cart, run: Run, add: fn([u8]) fails E) {
  add("time_ms,front_left_mm,front_right_mm,rear_left_mm,rear_right_mm,")
  add("bed_mm,roll_deg,pitch_deg,hop_mm,knock_mm_s\n")
  for line in lines_of(run.cargo, options.interval) {
    pose = run.poses[line.ms]
    heights = "{pose.wheels().map(to_mm).join(",")},{to_mm(pose.bed())}"
    angles = "{angle_text(options.roll(pose))},{angle_text(options.pitch(pose))}"
    add("{line.ms},{heights},{angles},{to_mm(run.hop(line.ms))},{line.knock}\n")
  }
}

fn angle_text(angle: F64) -> Text {
  text = angle.to_fixed(3)
  if text == "-0.000" { "0.000" } else { text }
}

expect [-0.0004, -0.0006, 0.0625, -0.0625].map(angle_text) == ["0.000", "-0.001", "0.063", "-0.063"]
