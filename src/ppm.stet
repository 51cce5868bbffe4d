// Pictures as binary PPM files.
import ./grid { Grid }
import ./tile { Pixels }

fn header(side: Pixels, comment: Str, brightest: Int) -> List<u8> {
  "P6\n# {comment}\n{side} {side}\n{brightest}\n".into_bytes()
}

// What any reader finds as pixel `i` of an 8-bit picture: its red, green and blue. The pixels are
// the last thing in the file, at three bytes each.
pub spec fn has_rgb(file: [u8], side: Int, i: Int, red: Int, green: Int, blue: Int) -> Bool {
  at = file.size - 3 * side * side + 3 * i
  0 <= at < file.size - 2 and file[at] == red and file[at + 1] == green and file[at + 2] == blue
}

pub spec fn has_color(file: [u8], side: Int, i: Int, packed: u32) -> Bool {
  has_rgb(file, side, i, packed % 256, packed / 256 % 256, packed / 65_536 % 256)
}

pub spec fn has_gray(file: [u8], side: Int, i: Int, level: Int) -> Bool {
  has_rgb(file, side, i, level, level, level)
}

// `pixel` gives each pixel's color in turn, with red in the low byte.
pub fn color(side: Pixels, comment: Str, pixel: fn(Int) -> u32) -> List<u8> {
  claim every i in 0..side * side { has_color(result, side, i, pixel(i)) }
  claim result[..result.size - 3 * side * side] == header(side, comment, 255)

  var file = header(side, comment, 255)
  start = file.size
  file.grow_by(3 * side * side, 0)
  for i in 0..side * side {
    (at, packed) = (start + 3 * i, pixel(i))
    file[at] = u8(packed % 256)
    file[at + 1] = u8(packed / 256 % 256)
    file[at + 2] = u8(packed / 65_536 % 256)
  }

  file
}

pub fn gray(side: Pixels, comment: Str, pixel: fn(Int) -> u8) -> List<u8> {
  claim every i in 0..side * side { has_gray(result, side, i, pixel(i)) }

  color(side, comment, i => u32(pixel(i)) * 0x01_0101)
}

// What any reader finds as pixel `i` of a 16-bit picture, if its red, green and blue are the same.
// The pixels are the last thing in the file, at six bytes each, with each sample's high byte first.
pub spec fn stored(file: [u8], side: Int, i: Int) -> Int? {
  at = file.size - 6 * side * side + 6 * i
  if 0 <= at < file.size - 5 and is_gray(file, at) { 256 * file[at] + file[at + 1] } else { none }
}

spec fn is_gray(file: [u8], at: Int) -> Bool {
  file[at] == file[at + 2] == file[at + 4] and file[at + 1] == file[at + 3] == file[at + 5]
}

// A gray picture with 16 bits to a sample.
pub fn deep_gray(grid: Grid<u16>, comment: Str) -> List<u8> {
  claim every i, level in grid.cells { stored(result, grid.side, i) == level }
  claim result[..result.size - 6 * grid.cells.size] == header(grid.side, comment, 65_535)

  var file = header(grid.side, comment, 65_535)
  start = file.size
  file.grow_by(6 * grid.cells.size, 0)
  for i, level in grid.cells {
    (high, low) = (u8(level / 256), u8(level % 256))
    at = start + 6 * i
    for byte in 0..6 {
      file[at + byte] = if byte % 2 == 0 { high } else { low }
    }
  }

  file
}

pub table Unreadable | message: LogLine {
  not_ppm            | "isn't a binary PPM picture"
  not_deep           | "doesn't have 16 bits to a sample, as a height picture does"
  not_square         | "isn't a square of 1 to 16384 pixels"
  wrong_size         | "doesn't have as many pixels as its header says"
  not_gray           | "isn't gray"
}

pub data DeepGray { grid: Grid<u16>, comments: List<Text> }

// Reads what `deep_gray` writes, or the same from an image editor.
pub fn read_deep_gray(file: [u8]) -> DeepGray {
  claim if succeeds {
    every i, level in result.grid.cells { stored(file, result.grid.side, i) == level }
  }

  Header { side, comments, end } = read_header(file)
  if file.size - end != 6 * side * side { fail Unreadable.wrong_size }

  var cells = List<u16>()
  for i in 0..side * side {
    at = end + 6 * i
    if file[at..at + 4] != file[at + 2..at + 6] { fail Unreadable.not_gray }
    cells.push(256 * u16(file[at]) + file[at + 1])
  }

  DeepGray { grid: Grid { side, cells }, comments }
}

data Header { side: Pixels, comments: List<Text>, end: Size }

const digits = ascii_set("0123456789")
const line_ends = ascii_set("\r\n")

fn read_header(file: [u8]) -> Header {
  if not file.starts_with("P6") { fail Unreadable.not_ppm }

  var at = 2, numbers = List<Int>(), comments = List<Text>()
  while numbers.size < 3 {
    byte = file.get(at) else fail Unreadable.not_ppm
    if byte.is_space() {
      at += 1
    } else if byte == '#' {
      rest = file[at + 1..]
      length = rest.find_in(line_ends) else fail Unreadable.not_ppm
      comments.push(rest[..length].trim().utf8_lossy())
      at += 1 + length
    } else {
      end = file.skip(at, digits)
      numbers.push(file[at..end].to_int() else fail Unreadable.not_ppm)
      at = end
    }
  }

  if not (file.get(at) is some(last) and last.is_space()) { fail Unreadable.not_ppm }
  if numbers[2] != 65_535 { fail Unreadable.not_deep }
  if numbers[0] != numbers[1] { fail Unreadable.not_square }
  side = Pixels.of(numbers[0]) else fail Unreadable.not_square
  Header { side, comments, end: at + 1 }
}
