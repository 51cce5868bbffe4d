// Helpers that run `ride` or `cart`, and read the table that it prints.
import server/scenarios { CommandResult, run_command }

pub fn expect_table(arguments: Str, lines: [Str]) {
  stdout = "distance_mm,column,row,ground_mm,wheel_mm\n{lines.join("\n")}\n"
  expect run_command(arguments) == CommandResult { stdout }
}

// A ride's lines, without their distances.
pub fn heights_along(arguments: Str) -> List<Text> {
  result = run_command(arguments)
  expect result.exit_code == 0
  result.stdout.lines()[1..].map(line => line.split(',').list()[1..].join(","))
}

pub fn expect_timeline(arguments: Str, lines: [Str]) {
  wheels = "front_left_mm,front_right_mm,rear_left_mm,rear_right_mm"
  stdout = "time_ms,{wheels},bed_mm,roll_deg,pitch_deg,hop_mm,knock_mm_s\n{lines.join("\n")}\n"
  expect run_command(arguments) == CommandResult { stdout }
}

// The numbers on each line that a command prints, in thousandths.
pub fn thousandths_from(arguments: Str) -> List<List<F64>> {
  result = run_command(arguments)
  expect result.exit_code == 0 and not result.stdout.contains("-0.000")
  result.stdout.lines()[1..].map(line => line.split(',').map(cell => {
    (1000 * (cell.to_float() else panic("it's a number"))).round()
  }))
}
