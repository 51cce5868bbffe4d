// From the artist's choices to fitted stones.
import random
import ./design { Design }
import ./paving { Paving, fit }
import ./rows

pub fn pave(design: Design) -> Paving {
  var rng = random.new(design.seed)
  lengths = design.with_joint(design.length)
  widths = design.with_joint(design.width)
  fit(rows.blanks(design.tile, lengths, widths, edit rng), design.frame(), F32(design.joint))
}
