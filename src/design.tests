type StoneSize = Int where 10 <= it <= 220
type Range = (StoneSize, StoneSize)

fn is_allowed(options: Str) -> Bool {
  _ = cli.parse<Design>("lay", options.words().list()) catch e {
    expect e.reason is :invalid
    return false
  }

  true
}

fn written(range: Range) -> Text { "{min(range.0, range.1)}-{max(range.0, range.1)}" }

test "a joint is allowed just if every stone is at least as long and as wide" (
  pattern: Pattern,
  length: Range?,
  width: Range?,
) {
  var options = "--pattern {pattern.name}"
  if length is some(range) { options.add(" --length {written(range)}") }
  if width is some(range) { options.add(" --width {written(range)}") }

  usual: (Range, Range) = match pattern {
    :rows => ((130, 220), (105, 135))
    :fans => ((80, 110), (85, 105))
  }

  (lengths, widths) = (length else usual.0, width else usual.1)
  sizes = [lengths.0, lengths.1, widths.0, widths.1]
  for near in sizes {
    for joint in [0, near - 1, near, near + 1] {
      expect is_allowed("{options} --joint {joint}") == sizes.all(size => size >= joint)
    }
  }
}

// Most stones this small are too many for the largest tile.
type SmallSize = Int where 10 <= it <= 70

test "a tile is allowed just if it has at most 2000000 stones of the middle size" (
  pattern: Pattern,
  sizes: [SmallSize; 4],
  gap: u8,
) {
  joint = gap % 11
  stones = "--length {written((sizes[0], sizes[1]))} --width {written((sizes[2], sizes[3]))}"
  room = (F64(sizes[0] + sizes[1]) / 2 + F64(joint)) * (F64(sizes[2] + sizes[3]) / 2 + F64(joint))
  near = (2e6 * room).sqrt().round().to_int() else panic("sizes are finite")
  for tile in [2400, near - 1, near, near + 1, 100_000].filter(side => side <= 100_000) {
    expect is_allowed("--pattern {pattern.name} --tile {tile} {stones} --joint {joint}")
      == (F64(tile * tile) / room <= 2e6)
  }
}

test "the count of stones isn't rounded, may equal the limit, and uses the pattern's sizes" {
  for (options, largest_tile) in [
    ("--length 10 --width 10", 14_142),
    ("--length 10 --width 20", 20_000),
    ("--length 10-11 --width 10-11", 14_849),
    ("--length 10", 48_989),
    ("--width 10 --pattern fans", 43_588),
  ] {
    expect is_allowed("{options} --joint 0 --tile {largest_tile}")
    expect not is_allowed("{options} --joint 0 --tile {largest_tile + 1}")
  }
}

test "stones are allowed just if neither middle size is over 30 times the other" (
  pattern: Pattern,
  given: Range?,
  is_long: Bool,
  spread: u8,
  gap: u8,
) {
  (short, long) = if is_long { ("--width", "--length") } else { ("--length", "--width") }
  usual: Range = match pattern {
    :rows => if is_long { (105, 135) } else { (130, 220) }
    :fans => if is_long { (85, 105) } else { (80, 110) }
  }

  range = given else usual
  middle = F64(range.0 + range.1) / 2
  near = (30 * middle).round().to_int() else panic("sizes are finite")
  var options = "--pattern {pattern.name} --tile 40000 --joint {gap % 11}"
  if given is not none { options.add(" {short} {written(range)}") }
  for over in -1..=1 {
    (low, high) = (near - spread - 1, near + spread + 1 + over)
    expect is_allowed("{options} {long} {low}-{high}") == (F64(low + high) / 2 / middle <= 30)
  }
}
