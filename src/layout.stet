// From the artist's choices to fitted stones.
import random { Rng }
import shading { vec2 }
import ./design { Design }
import ./fans
import ./noise { Noise }
import ./paving { Paving, fit }
import ./rows
import ./stone { Blank }
import ./tile { Tile }

pub fn pave(design: Design) -> Paving {
  var rng = random.new(design.seed)
  lengths = design.with_joint(design.lengths())
  widths = design.with_joint(design.widths())
  var blanks = match design.pattern {
    :rows => rows.blanks(design.tile_mm, lengths, widths, edit rng)
    :fans => fans.blanks(design.tile_mm, lengths, widths, edit rng)
  }

  loosen(edit blanks, design.tile(), F32(max(lengths.high, widths.high)), edit rng)
  fit(blanks, design.tile(), F32(design.joint))
}

// Makes the work look hand-laid: courses wander a little, and no stone is quite square.
//
// The wander is a Noise, which fades as the pixels grow. So once a pixel is over about three stones
// across, the stones lie a little differently than in a finer picture of the same design.
fn loosen(edit blanks: [Blank], tile: Tile, largest: F32, edit rng: Rng) {
  wander = Noise(tile, 5 * largest, edit rng)
  for edit blank in blanks {
    play = 0.05 * blank.shortest_side()

    // An oversize blank presses on its neighbors, so fitting leaves joints of the chosen width.
    blank = blank.grown(0.8 * play)
    for edit corner in blank.corners {
      point = tile.point_at(corner)
      corner += vec2(wander.at(point, 0), wander.at(point, 1)).scale(0.12 * largest)
      corner += vec2(F32(rng.float()) - 0.5, F32(rng.float()) - 0.5).scale(2 * play)
    }
  }
}
