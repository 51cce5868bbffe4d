// A stone's outline with its corners rounded off, in millimeters from its center.
import shading { Vec2, saturate, vec2 }
import ./stone { Stone }
import ./tile { Tile }

// All that's within `radius` of a convex polygon.
pub data Outline { core: List<Vec2>, radius: F32 }

// Rounds the corners by `radius`, or by less if the stone is too thin for that. Returns none if its
// neighbors' cuts have left next to nothing of it.
pub fn Outline.of(stone: Stone, tile: Tile, radius: F32) -> Outline? {
  for share in [1, 0.5, 0.25] {
    core = shrunk(stone, tile, radius * F32(share))
    if core.size >= 3 { return Outline { core, radius: radius * F32(share) } }
  }

  none
}

// The stone's polygon, with each side moved in by `inset`.
fn shrunk(stone: Stone, tile: Tile, inset: F32) -> List<Vec2> {
  half = F32(stone.reach) * tile.mm_per_tick() - inset
  if half <= 0 { return [] }

  var polygon: List<Vec2> = [
    vec2(-half, -half),
    vec2(half, -half),
    vec2(half, half),
    vec2(-half, half),
  ]
  for cut in stone.cuts {
    polygon = clip(polygon, cut.normal(), cut.distance(tile) - inset)
  }

  polygon
}

// Keeps the part of a polygon that's within `distance` along `normal`.
fn clip(polygon: [Vec2], normal: Vec2, distance: F32) -> List<Vec2> {
  var kept = List<Vec2>()
  for i, corner in polygon {
    next = polygon[(i + 1) % polygon.size]
    (here, there) = (corner.dot(normal) - distance, next.dot(normal) - distance)
    if here <= 0 { kept.push(corner) }
    if here * there < 0 { kept.push(corner.mix(next, here / (here - there))) }
  }

  kept
}

// How far inside the outline a place is. It's negative outside.
pub fn Outline.depth(self, at: Vec2) -> F32 {
  var nearest = F32.max_value(), is_in_core = false
  var previous = @core[@core.size - 1]
  for corner in @core {
    (side, to_place) = (corner - previous, at - previous)
    along = if side.length_squared() == 0 { 0 } else { to_place.dot(side) / side.length_squared() }
    nearest = min(nearest, (to_place - side.scale(saturate(along))).length_squared())

    // A ray to the right from inside crosses an odd number of sides.
    if (previous.y > at.y) != (corner.y > at.y) and to_place.x < side.x * to_place.y / side.y {
      is_in_core = not is_in_core
    }

    previous = corner
  }

  if is_in_core { @radius + nearest.sqrt() } else { @radius - nearest.sqrt() }
}
