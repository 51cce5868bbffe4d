// Pictures as binary PPM files.
import ./grid { Grid }
import ./tile { Pixels }

fn header(side: Pixels, comment: Str, brightest: Int) -> List<u8> {
  "P6\n# {comment}\n{side} {side}\n{brightest}\n".into_bytes()
}

// A gray picture with 16 bits to a sample.
pub fn deep_gray(grid: Grid<u16>, comment: Str) -> List<u8> {
  var file = header(grid.side, comment, 65_535)
  file.reserve(6 * grid.cells.size)
  for level in grid.cells {
    (high, low) = (u8(level / 256), u8(level % 256))
    file.extend([high, low, high, low, high, low])
  }

  file
}

expect deep_gray(Grid { side: 1, cells: [0x4142] }, "hi") == "P6\n# hi\n1 1\n65535\nABABAB".bytes
