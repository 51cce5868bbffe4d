type StoneSize = Int where 10 <= it <= 220
type Range = (StoneSize, StoneSize)

fn is_allowed(options: Str) -> Bool {
  _ = cli.parse<Design>("lay", options.words().list()) catch e {
    expect e.reason is :invalid
    return false
  }

  true
}

fn written(range: Range) -> Text { "{min(range.0, range.1)}-{max(range.0, range.1)}" }

test "a joint is allowed just if every stone is at least as long and as wide" (
  pattern: Pattern,
  length: Range?,
  width: Range?,
) {
  var options = "--pattern {pattern.name}"
  if length is some(range) { options.add(" --length {written(range)}") }
  if width is some(range) { options.add(" --width {written(range)}") }

  usual: (Range, Range) = match pattern {
    :rows => ((130, 220), (105, 135))
    :fans => ((80, 110), (85, 105))
  }

  (lengths, widths) = (length else usual.0, width else usual.1)
  sizes = [lengths.0, lengths.1, widths.0, widths.1]
  for near in sizes {
    for joint in [0, near - 1, near, near + 1] {
      expect is_allowed("{options} --joint {joint}") == sizes.all(size => size >= joint)
    }
  }
}
