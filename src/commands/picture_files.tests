// Helpers that write height pictures for the program, and read the pictures that it saves. They
// don't use ppm.stet, so that a slip there can't hide itself.
import server/scenarios { write_file }
import ../main { saved }

// A street that's quick to make.
pub const small_side = 48
pub const small = "--tile 1200 --pixels {small_side}"

// All that follows the header of a saved picture.
pub data Samples { side: Int, bytes: List<u8> }

// It panics unless the header gives this side, and this level for white.
fn samples_in(path: Str, side: Int, brightest: Int) -> Samples {
  file = saved(path)
  (_, rest) = file.cut_bytes("\n{side} {side}\n{brightest}\n")
  Samples { side, bytes: copy (rest else panic("{path} has the wrong header")) }
}

pub fn read_8_bit(path: Str, side: Int) -> Samples { samples_in(path, side, 255) }
pub fn read_16_bit(path: Str, side: Int) -> Samples { samples_in(path, side, 65_535) }

fn Samples.index_of(self, x: Int, y: Int) -> Int { @side * y.floor_mod(@side) + x.floor_mod(@side) }

// The red, green and blue of a pixel of an 8-bit picture, on any tile.
pub fn Samples.rgb_at(self, x: Int, y: Int) -> [u8] {
  at = 3 * @index_of(x, y)
  @bytes[at..at + 3]
}

// The gray of a pixel of a 16-bit picture, on any tile.
pub fn Samples.level_at(self, x: Int, y: Int) -> Int {
  @bytes.be16(6 * @index_of(x, y)) else panic("it's in the picture")
}

// `levels` are the heights of a square of pixels in micrometers, row by row.
pub fn write_heights(path: Str, comments: [Str], levels: [u16]) {
  side = levels.size.isqrt()
  remarks = comments.map(comment => "# {comment}\n").join("")
  var file = "P6\n{remarks}{side} {side}\n65535\n".into_bytes()
  for i in 0..3 * levels.size { file.put_be16(levels[i / 3]) }
  write_file(path, file)
}

// Ground that's 12.336 mm high. Each of `raised` is a column, a row and another height.
pub fn flat(side: Int, raised: [(Int, Int, u16)]) -> List<u16> {
  var levels = List.filled(side * side, u16(12_336))
  for (column, row, level) in raised { levels[row * side + column] = level }
  levels
}

// Each letter is both bytes of a pixel's height.
pub fn lettered(letters: Str) -> List<u16> { letters.bytes.map(byte => 257 * u16(byte)) }
