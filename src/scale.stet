// The height picture's scales. A comment in its header gives the tile's size, and each level of
// gray is a micrometer.
import ./ppm
import ./tile { Side }

pub type NoScale {}

pub fn scale_comment(tile_mm: Side) -> Text { "tile {tile_mm} mm" }

fn scale_in(comment: Str) -> Side? {
  number = try (try comment.strip_prefix("tile ")).strip_suffix(" mm")
  Side.of(try number.to_int())
}

// The tile's size. One that's `given` overrules the header's.
pub fn scale_of(picture: ppm.DeepGray, given: Side?) -> Side {
  given else picture.comments.filter_map(scale_in).first() else fail NoScale {}
}

pub fn to_mm(micrometers: Int) -> Text { "{micrometers / 1000}.{(micrometers % 1000).zero_pad(3)}" }

expect [0, 7, 40_050, 65_535].map(to_mm) == ["0.000", "0.007", "40.050", "65.535"]
expect scale_in(scale_comment(2400)) == 2400 and scale_in("tile 0 mm") is none
