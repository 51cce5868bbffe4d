// Divides a length among stones of varied sizes, so that a course closes exactly.
import random { Rng }

pub type Length = Int where 1 <= it <= 1_000_000

pub data Sizes { low: Length, high: Length } where low <= high

pub fn Sizes.middle(self) -> Length { (@low + @high) / 2 }

pub fn Sizes.fits(self, count: Int, total: Length) -> Bool {
  count * @low <= total <= count * @high
}

// Returns random lengths that add up to `total`. They are within `sizes` if any such lengths exist,
// and otherwise all alike to within 1, and as near to `sizes` as they can be.
pub fn divide(total: Length, sizes: Sizes, edit rng: Rng) -> List<Int> {
  claim result.sum() == total
  claim if any count in 1..=total { sizes.fits(count, total) } {
    every piece in result { sizes.low <= piece <= sizes.high }
  }

  fewest = total.ceil_div(sizes.high)
  most = total / sizes.low
  both = sizes.low + sizes.high
  typical = max((2 * total + both / 2) / both, 1)
  if fewest <= most {
    return draw(total, typical.clamp(fewest, most), sizes, edit rng)
  }

  draw(total, typical, Sizes { low: total / typical, high: total.ceil_div(typical) }, edit rng)
}

fn draw(total: Length, count: Length, sizes: Sizes, edit rng: Rng) -> List<Int> {
  require sizes.fits(count, total)

  claim result.sum() == total
  claim every piece in result { sizes.low <= piece <= sizes.high }

  var pieces = List<Int>(), left: Int = total
  for later in reverse 0..count {
    invariant pieces.sum() + left == total
    invariant later * sizes.low <= left <= later * sizes.high

    piece = rng.between(
      max(sizes.low, left - later * sizes.high),
      min(sizes.high, left - later * sizes.low),
    )
    pieces.push(piece)
    left -= piece
  }

  // The last pieces make up the difference, and would otherwise gather at one end.
  rng.shuffle(edit pieces)
  pieces
}

test "sizes that can't close a course are stretched or squeezed evenly" {
  var rng = random.new(1)
  expect divide(1000, Sizes { low: 110, high: 110 }, edit rng).sorted()
    == [111, 111, 111, 111, 111, 111, 111, 111, 112]
  expect divide(390, Sizes { low: 100, high: 120 }, edit rng).sorted() == [97, 97, 98, 98]
  expect divide(30, Sizes { low: 100, high: 120 }, edit rng) == [30]
}

test "the whole range of sizes gets used" {
  var rng = random.new(1)
  pieces = divide(100_000, Sizes { low: 100, high: 120 }, edit rng)
  expect pieces.min() == 100 and pieces.max() == 120
}
