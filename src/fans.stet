// Fans that nest like fish scales. A fan is a half circle above, and narrows to a point below,
// between the two fans that it stands on.
//
// Its courses lie on circles that all touch that point, since those meet the neighboring fans at
// right angles and leave no slivers. As in a real fan, a course grows thinner toward its ends.
import random { Rng }
import shading { Vec2, mix, vec2 }
import ./spacing { Length, Sizes, divide }
import ./stone { Blank }

// About how many stones fit side by side across a fan.
const stones_across = 11

// Fills a tile that's `side` millimeters square. The sizes include a joint.
pub fn blanks(side: Length, lengths: Sizes, widths: Sizes, edit rng: Rng) -> List<Blank> {
  wanted_span = stones_across * max(lengths.middle(), widths.middle())
  across = max((side + wanted_span / 2) / wanted_span, 1)
  span = F32(side) / F32(across)
  var laid = List<Blank>()

  // Every other row is shifted by half a fan, and an even number of rows fills the tile.
  for row in 0..2 * across {
    for column in 0..across {
      tip = vec2(F32(column) + F32(row % 2) / 2, F32(row) / 2).scale(span)
      laid.append(Fan { tip, span }.blanks(lengths, widths, edit rng))
    }
  }

  laid
}

// A fan is as tall as it's wide.
data Fan { tip: Vec2, span: F32 }

// `out` is the distance from the tip at which a course crosses the fan's middle, and `along` goes
// from -1 at the course's left end to 1 at its right.
fn Fan.place(self, out: F32, along: F32) -> Vec2 {
  slope = along * out / @span
  @tip + vec2(slope, -1).scale(out / (1 + slope * slope))
}

fn Fan.blanks(self, lengths: Sizes, widths: Sizes, edit rng: Rng) -> List<Blank> {
  // Nearer the tip than this, the fan is under a quarter of a stone wide.
  start = (F32(lengths.middle()) / 4 * @span / 2).sqrt()
  depth = whole_mm(@span - start)
  var laid = List<Blank>(), inner = @span - F32(depth)
  for width in divide(depth, widths, edit rng) {
    outer = inner + F32(width)
    joints = @joints((inner + outer) / 2, lengths, edit rng)
    for i in 1..joints.size {
      (left, right) = (joints[i - 1], joints[i])

      // A straight side falls short of its arc, so the corners stand out to make up the area.
      middle = @place(outer, left).mix(@place(outer, right), 0.5)
      bulge = (@place(outer, (left + right) / 2) - middle).scale(0.5)
      laid.push(Blank {
        corners: [
          @place(outer, left) + bulge,
          @place(outer, right) + bulge,
          @place(inner, right),
          @place(inner, left),
        ],
      })
    }

    inner = outer
  }

  laid
}

// Where a course's joints are, from -1 to 1.
fn Fan.joints(self, out: F32, lengths: Sizes, edit rng: Rng) -> List<F32> {
  // Equal steps of angle would give stones of equal length, and equal steps of slope would shorten
  // them as much as the course thins. Halfway between keeps them near to both size and shape.
  end_slope = out / @span
  end_angle = end_slope.atan()
  total = whole_mm(out * (end_angle + end_slope))
  var joints: List<F32> = [-1], done = 0
  for length in divide(total, lengths, edit rng) {
    done += length
    share = 2 * F32(done) / F32(total) - 1
    joints.push(mix((share * end_angle).tan() / end_slope, share, 0.5))
  }

  joints
}

fn whole_mm(length: F32) -> Length {
  length.ceil().to_int(1, 1_000_000) else panic("a fan's courses have a length")
}
