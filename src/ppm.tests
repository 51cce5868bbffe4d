test "each kind of picture is written as PPM" {
  expect color(1, "hi", _ => 0xff43_4241) == "P6\n# hi\n1 1\n255\nABC".bytes
  expect gray(2, "hi", i => u8(65 + i)) == "P6\n# hi\n2 2\n255\nAAABBBCCCDDD".bytes
  expect deep_gray(Grid { side: 1, cells: [0x4142] }, "hi") == "P6\n# hi\n1 1\n65535\nABABAB".bytes
}

test "a 16-bit picture reads back as it was written" (cells: [u16; 9]) {
  grid = Grid { side: 3, cells: copy cells[..] }
  expect read_deep_gray(deep_gray(grid, "hi")) == DeepGray { grid, comments: ["hi"] }
}

test "another program's header is read, and pixels that look like a header aren't taken for one" {
  expect read_deep_gray("P6 1 #one\r\n#two\n\t1 65535\n # # #")
    == DeepGray { grid: Grid { side: 1, cells: [0x2023] }, comments: ["one", "two"] }
}

table Blank       | text: Str {
  space           | " "
  tab             | "\t"
  line_feed       | "\n"
  carriage_return | "\r"
}

table Remark    | text: Str {
  empty         | ""
  scale         | "tile 100 mm"
  like_a_header | "P6 # 3 3 255"
}

// What the format allows between the parts of a header.
type Filler = blank(Blank) | comment(Remark, ends_in_return: Bool)
type Gap = List<Filler> where it.size > 0

test "any header that the format allows is read, and its pixels start one byte after it" (
  gaps: (Gap, Gap, Gap),
  last: Blank,
  first_pixel: Blank,
) {
  var file = "P6", comments = List<Text>()
  for (gap, number) in [(gaps.0, 1), (gaps.1, 1), (gaps.2, 65_535)] {
    for filler in gap {
      match filler {
        :blank(blank) => file.add(blank.text)
        :comment(remark, ends_in_return) => {
          file.add("# {remark.text}{if ends_in_return { "\r" } else { "\n" }}")
          comments.push(remark.text)
        }
      }
    }

    file.add_int(number)
  }

  pixel = first_pixel.text.repeat(6)
  grid = Grid { side: 1, cells: [257 * u16(pixel[0])] }
  expect read_deep_gray("{file}{last.text}{pixel}") == DeepGray { grid, comments }
  expect read_deep_gray("{file}\r\n{pixel}") fails :wrong_size
}

test "what isn't a height picture is refused" {
  for file in ["", "P3 1 1 65535\n", "P6 1 1", "P6 1 1 65535", "P6 -1 -1 65535\n", "P6 # endless"] {
    expect read_deep_gray(file) fails :not_ppm
  }

  expect read_deep_gray("P6 1 1 255\nAAA") fails :not_deep
  expect read_deep_gray("P6 1 2 65535\nABABABABABAB") fails :not_square
  expect read_deep_gray("P6 0 0 65535\n") fails :not_square
  expect read_deep_gray("P6 1 1 65535\nABABA") fails :wrong_size
  expect read_deep_gray("P6 1 1 65535\nABABABA") fails :wrong_size
  expect read_deep_gray("P6 1 1 65535\nABABAC") fails :not_gray
}

test "a damaged picture is read or refused, without a panic" (position: u8, byte: u8?) {
  var file = deep_gray(Grid { side: 2, cells: [1, 2, 3, 4] }, "hi")
  at = Int(position) % file.size
  if byte is some(new) { file[at] = new } else { file.truncate(at) }
  _ = read_deep_gray(file) catch _ { return }
}
