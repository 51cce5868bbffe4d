// Helpers that write height pictures for the program, and read the pictures that it saves. They
// don't use ppm.stet, so that a slip there can't hide itself.
import server/scenarios { write_file }
import ../main { saved }

// A street that's quick to make.
pub const small = "--tile 1200 --pixels 48"

// All that follows the header of a small street's picture.
pub fn samples(path: Str, brightest: Int) -> List<u8> {
  file = saved(path)
  (_, rest) = file.cut_bytes("\n48 48\n{brightest}\n")
  copy (rest else panic("{path} has the wrong header"))
}

pub fn level_at(deep_samples: [u8], x: Int, y: Int) -> Int {
  deep_samples.be16(6 * (48 * y.floor_mod(48) + x.floor_mod(48))) else panic("it's in the picture")
}

// The red, green and blue of a pixel of an 8-bit picture.
pub fn rgb_at(samples: [u8], x: Int, y: Int) -> [u8] {
  at = 3 * (48 * y.floor_mod(48) + x.floor_mod(48))
  samples[at..at + 3]
}

// `levels` are the heights of a square of pixels in micrometers, row by row.
pub fn write_heights(path: Str, comments: [Str], levels: [u16]) {
  side = levels.size.isqrt()
  remarks = comments.map(comment => "# {comment}\n").join("")
  var file = "P6\n{remarks}{side} {side}\n65535\n".into_bytes()
  for i in 0..3 * levels.size { file.put_be16(levels[i / 3]) }
  write_file(path, file)
}

// Ground that's 12.336 mm high. Each of `raised` is a column, a row and another height.
pub fn flat(side: Int, raised: [(Int, Int, u16)]) -> List<u16> {
  var levels = List.filled(side * side, u16(12_336))
  for (column, row, level) in raised { levels[row * side + column] = level }
  levels
}

// Each letter is both bytes of a pixel's height.
pub fn lettered(letters: Str) -> List<u16> { letters.bytes.map(byte => 257 * u16(byte)) }
