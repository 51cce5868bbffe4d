// All that the artist chooses. It's also the command line of `lay`, so the comments are its help.
import cli
import ./spacing { Sizes }
import ./tile { Pixels, Side, Tile }

// A range of stone sizes in millimeters, written as 120-180, or as 150 for just one.
pub data Span { low: Int, high: Int } where 10 <= low <= high <= 20_000

// Twice the size that's halfway along the range, which needs no rounding.
fn Span.doubled_middle(self) -> Int { @low + @high }

pub Span is Shown {
  fn text(self) -> Text { "{@low}-{@high}" }
}

pub Span is FromText {
  misfit = "must be a size from 10 to 20000, or a range such as 120-180"

  fn read(text: Str) -> Span? {
    (first, second) = text.cut('-')
    low = try first.to_int()
    high = try (second else first).to_int()
    if 10 <= low <= high <= 20_000 { Span { low, high } } else { none }
  }
}

pub type Joint = Int where 0 <= it <= 20_000, "must be from 0 to 20000"
pub type TrackWidth = Int where 1 <= it <= 100_000, "must be from 1 to 100000"

// A deeper track would go below the height picture's black.
pub type TrackDepth = Int where 0 <= it <= 30, "must be from 0 to 30"

pub type Rain = F64 where 0 <= it <= 1000, "must be from 0 to 1000"
pub type PuddleDepth = Int where 0 <= it <= 65, "must be from 0 to 65"
pub type Percent = Int where 0 <= it <= 100, "must be from 0 to 100"

// Each pattern has its usual stones: oblong setts for rows, and cubes for fans.
pub table Pattern | length: Span                 | width: Span {
  rows            | Span { low: 130, high: 220 } | Span { low: 105, high: 135 }
  fans            | Span { low: 80, high: 110 }  | Span { low: 85, high: 105 }
}

// The stones' sizes along a course and across it.
data Stones { length: Span, width: Span }

// The pattern's usual sizes stand in for any that the artist didn't give.
fn Pattern.stones(self, length: Span?, width: Span?) -> Stones {
  Stones { length: length else @length, width: width else @width }
}

pub data Design {
  pattern: Pattern = :rows,  // how the stones are laid
  tile_mm: Side = 2400,  // the side of the square that repeats
  pixels: Pixels = 1024,  // the side of each picture, in pixels
  length: Span? = none,  // the stones' size along a course (130-220 in rows, 80-110 in fans)
  width: Span? = none,  // their size across a course (105-135 in rows, 85-105 in fans)
  joint: Joint = 6,  // the narrowest gap between stones
  track: List<Int> = [],  // a cart track's distance from the left edge (two tracks by default)
  track_width: TrackWidth = 520,  // how wide each track is
  track_depth: TrackDepth = 12,  // how far the tracks have sunk, or 0 for a new street
  rain: Rain = 1,  // rainfall, which gathers in the low places
  puddle_depth: PuddleDepth? = none,  // the deepest that water may be (no limit by default)
  moss: Percent = 45,  // about how much of the joints is mossy, away from the tracks
  seed: Int = 1,  // another number gives another street
}
  // Only the first check that fails is reported. The one for thin stones has to stay last, so that
  // it never takes the place of another's message.
  where has_room(tile_mm, pattern.stones(length, width), joint),
    "--tile must be at least five times the largest stone and its joint",
    is_narrow(joint, pattern.stones(length, width)),
    "--joint must be no wider than the smallest stone, which is the least of --length and --width",
    has_few_enough_stones(tile_mm, pattern.stones(length, width), joint),
    "the street would have more than 2000000 stones, so choose a smaller tile or larger stones",
    track.all(place => 0 <= place <= tile_mm), "--track must be from 0 to the tile's side",
    is_cobble_shaped(pattern.stones(length, width)),
    "neither --length nor --width may be more than 30 times the other, taking each at its middle"

// With this much room, no stone can reach around the tile to meet itself.
fn has_room(tile_mm: Side, stones: Stones, joint: Joint) -> Bool {
  5 * (max(stones.length.high, stones.width.high) + joint) <= tile_mm
}

// The pattern and the carving are scaled to a stone with its joint, so a wider one eats the stones.
fn is_narrow(joint: Joint, stones: Stones) -> Bool {
  joint <= min(stones.length.low, stones.width.low)
}

// A square stone takes about 1 KB. All lengths are doubled here.
fn has_few_enough_stones(tile_mm: Side, stones: Stones, joint: Joint) -> Bool {
  room = (stones.length.doubled_middle() + 2 * joint) * (stones.width.doubled_middle() + 2 * joint)
  4 * tile_mm * tile_mm <= 2_000_000 * room
}

// Courses wander by a share of the longest side, so thinner stones would cut each other away.
fn is_cobble_shaped(stones: Stones) -> Bool {
  (along, across) = (stones.length.doubled_middle(), stones.width.doubled_middle())
  along <= 30 * across and across <= 30 * along
}

pub Design is cli.Cli {
  pattern as "--pattern",
  tile_mm as "--tile MM",
  length as "--length MM-MM",
  width as "--width MM-MM",
  joint as "--joint MM",
  track as "--track MM",
  track_width as "--track-width MM",
  track_depth as "--track-depth MM",
  rain as "--rain MM",
  puddle_depth as "--puddle-depth MM",
  moss as "--moss PERCENT"
}

pub fn Design.tile(self) -> Tile { Tile { mm: @tile_mm, pixels: @pixels } }

pub fn Design.lengths(self) -> Span { @pattern.stones(@length, @width).length }
pub fn Design.widths(self) -> Span { @pattern.stones(@length, @width).width }

// The room that stones of these sizes take up, with a joint each.
pub fn Design.with_joint(self, span: Span) -> Sizes {
  Sizes { low: span.low + @joint, high: span.high + @joint }
}

// In every design, each stone is at least half of the room that it's given, both ways.
pub proof fn joints_leave_room_for_stones(design: Design) {
  claim 2 * design.lengths().low >= design.with_joint(design.lengths()).low
  claim 2 * design.widths().low >= design.with_joint(design.widths()).low
}

// In every design, 2000000 stones of the middle size would cover the tile. Lengths are doubled
// here.
pub proof fn stones_are_limited(design: Design) {
  spec lengths = design.with_joint(design.lengths())
  spec widths = design.with_joint(design.widths())
  claim 2_000_000 * (lengths.low + lengths.high) * (widths.low + widths.high)
    >= (2 * design.tile_mm) * (2 * design.tile_mm)
}

// In every design, a stone of the middle size is at most 30 times as long as wide, and the reverse.
pub proof fn stones_are_cobbles(design: Design) {
  spec length = design.lengths().low + design.lengths().high
  spec width = design.widths().low + design.widths().high
  claim max(length, width) <= 30 * min(length, width)
}

expect Span.read("120-180") == Span { low: 120, high: 180 }
expect Span.read("150") == Span { low: 150, high: 150 }
expect ["", "-", "5", "180-120", "120-", "-120", "10-20-30"].all(text => Span.read(text) is none)
