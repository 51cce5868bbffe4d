// Pictures as binary PPM files.
import ./grid { Grid }
import ./tile { Pixels }

fn header(side: Pixels, comment: Str, brightest: Int) -> List<u8> {
  "P6\n# {comment}\n{side} {side}\n{brightest}\n".into_bytes()
}

// `pixel` gives each pixel's color in turn, with red in the low byte.
pub fn color(side: Pixels, comment: Str, pixel: fn(Int) -> u32) -> List<u8> {
  var file = header(side, comment, 255)
  file.reserve(3 * side * side)
  for i in 0..side * side { file.extend(pixel(i).le_bytes()[..3]) }
  file
}

pub fn gray(side: Pixels, comment: Str, pixel: fn(Int) -> u8) -> List<u8> {
  color(side, comment, i => u32(pixel(i)) * 0x01_0101)
}

// A gray picture with 16 bits to a sample.
pub fn deep_gray(grid: Grid<u16>, comment: Str) -> List<u8> {
  var file = header(grid.side, comment, 65_535)
  file.reserve(6 * grid.cells.size)
  for level in grid.cells {
    (high, low) = (u8(level / 256), u8(level % 256))
    file.extend([high, low, high, low, high, low])
  }

  file
}

expect color(1, "hi", _ => 0xff43_4241) == "P6\n# hi\n1 1\n255\nABC".bytes
expect gray(2, "hi", i => u8(65 + i)) == "P6\n# hi\n2 2\n255\nAAABBBCCCDDD".bytes
expect deep_gray(Grid { side: 1, cells: [0x4142] }, "hi") == "P6\n# hi\n1 1\n65535\nABABAB".bytes
