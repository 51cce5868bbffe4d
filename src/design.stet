// All that the artist chooses. It's also the command line of `lay`, so the comments are its help.
import cli
import ./spacing { Sizes }
import ./tile { Pixels, Side, Tile }

// A range of stone sizes in millimeters, written as 120-180, or as 150 for just one.
pub data Span { low: Int, high: Int } where 10 <= low <= high <= 20_000

pub Span is Shown {
  fn text(self) -> Text { "{@low}-{@high}" }
}

pub Span is FromText {
  misfit = "must be a size from 10 to 20000, or a range such as 120-180"

  fn read(text: Str) -> Span? {
    (first, second) = text.cut('-')
    low = try first.to_int()
    high = try (second else first).to_int()
    if 10 <= low <= high <= 20_000 { Span { low, high } } else { none }
  }
}

pub type Joint = Int where 0 <= it <= 20_000, "must be from 0 to 20000"

pub data Design {
  tile: Side = 2400,                            // the side of the square that repeats
  pixels: Pixels = 1024,                        // the side of each picture, in pixels
  length: Span = Span { low: 130, high: 220 },  // the stones' size along a course
  width: Span = Span { low: 105, high: 135 },   // the stones' size across a course
  joint: Joint = 8,                             // the narrowest gap between stones
  seed: Int = 1,                                // another number gives another street
}
  where 5 * (max(length.high, width.high) + joint) <= tile,
    "--tile must be at least five times the largest stone and its joint"

pub Design is cli.Cli {
  tile as "--tile MM", length as "--length MM-MM", width as "--width MM-MM", joint as "--joint MM"
}

pub fn Design.frame(self) -> Tile { Tile { mm: @tile, pixels: @pixels } }

// The room that stones of these sizes take up, with a joint each.
pub fn Design.with_joint(self, span: Span) -> Sizes {
  Sizes { low: span.low + @joint, high: span.high + @joint }
}

expect Span.read("120-180") == Span { low: 120, high: 180 }
expect Span.read("150") == Span { low: 150, high: 150 }
expect ["", "-", "5", "180-120", "120-", "-120", "10-20-30"].all(text => Span.read(text) is none)
