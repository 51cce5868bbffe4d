test "each kind of picture is written as PPM" {
  expect color(1, "hi", _ => 0xff43_4241) == "P6\n# hi\n1 1\n255\nABC".bytes
  expect gray(2, "hi", i => u8(65 + i)) == "P6\n# hi\n2 2\n255\nAAABBBCCCDDD".bytes
  expect deep_gray(Grid { side: 1, cells: [0x4142] }, "hi") == "P6\n# hi\n1 1\n65535\nABABAB".bytes
}

test "a 16-bit picture reads back as it was written" (cells: [u16; 9]) {
  grid = Grid { side: 3, cells: copy cells[..] }
  expect read_deep_gray(deep_gray(grid, "hi")) == DeepGray { grid, comments: ["hi"] }
}

test "another program's header is read, and pixels that look like a header aren't taken for one" {
  expect read_deep_gray("P6 1 #one\r\n#two\n\t1 65535\n # # #")
    == DeepGray { grid: Grid { side: 1, cells: [0x2023] }, comments: ["one", "two"] }
}

test "what isn't a height picture is refused" {
  for file in ["", "P3 1 1 65535\n", "P6 1 1", "P6 1 1 65535", "P6 -1 -1 65535\n", "P6 # endless"] {
    expect read_deep_gray(file) fails :not_ppm
  }

  expect read_deep_gray("P6 1 1 255\nAAA") fails :not_deep
  expect read_deep_gray("P6 1 2 65535\nABABABABABAB") fails :not_square
  expect read_deep_gray("P6 0 0 65535\n") fails :not_square
  expect read_deep_gray("P6 1 1 65535\nABABA") fails :wrong_size
  expect read_deep_gray("P6 1 1 65535\nABABABA") fails :wrong_size
  expect read_deep_gray("P6 1 1 65535\nABABAC") fails :not_gray
}

test "a damaged picture is read or refused, without a panic" (position: u8, byte: u8?) {
  var file = deep_gray(Grid { side: 2, cells: [1, 2, 3, 4] }, "hi")
  at = Int(position) % file.size
  if byte is some(new) { file[at] = new } else { file.truncate(at) }
  _ = read_deep_gray(file) catch _ { return }
}
