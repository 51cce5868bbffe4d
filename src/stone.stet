// One stone as seen from above: a square that straight cuts have trimmed to shape.
import shading { Vec2, vec2 }
import ./tile { Offset, Point, Tile, ticks }

// The length of a cut's normal, which is a whole-number vector.
const normal_length = 65_536

type Component = Int where -normal_length <= it <= normal_length

// Takes away all that lies further than `limit` along the normal, measured from a stone's center.
pub data Cut { normal_x: Component, normal_y: Component, limit: Int }

// A stone is less than half the tile across, so it can meet another on only one side of the tile.
pub type Reach = Int where 0 <= it < ticks / 4

// A pattern's wish for a stone: a convex outline in millimeters, which runs down the middle of the
// joints. Its first side lies along the course. It may cross the tile's edge, or other blanks.
pub data Blank { corners: List<Vec2> }

pub fn Blank.shortest_side(self) -> F32 {
  var shortest = F32.max_value()
  for i, corner in @corners {
    shortest = min(shortest, (@corners[(i + 1) % @corners.size] - corner).length())
  }

  shortest
}

// Moves each corner outward along both of its sides.
pub fn Blank.grown(self, by: F32) -> Blank {
  count = @corners.size
  Blank {
    corners: List.filled_by(count, i => {
      from_next = (@corners[i] - @corners[(i + 1) % count]).normalize_or_zero()
      from_previous = (@corners[i] - @corners[(i + count - 1) % count]).normalize_or_zero()
      @corners[i] + (from_next + from_previous).scale(by)
    }),
  }
}

pub data Stone {
  center: Point,
  reach: Reach,  // half the side of the uncut square
  cuts: List<Cut>,
  corners: List<Vec2>,  // its blank's, in millimeters from the center
}

// Keeps what's within `distance` millimeters of the center along the unit vector `normal`.
pub fn Cut.at(tile: Tile, normal: Vec2, distance: F32) -> Cut {
  Cut {
    normal_x: to_component(normal.x),
    normal_y: to_component(normal.y),
    limit: Int(tile.to_ticks(distance)) * normal_length,
  }
}

fn to_component(value: F32) -> Component {
  (value * F32(normal_length)).round().to_int(-normal_length, normal_length)
    else panic("a normal is a unit vector")
}

pub fn Cut.normal(self) -> Vec2 {
  vec2(F32(@normal_x), F32(@normal_y)).scale(1 / F32(normal_length))
}

// How far the cut is from the stone's center, in millimeters.
pub fn Cut.distance(self, tile: Tile) -> F32 {
  F32(@limit) / F32(normal_length) * tile.mm_per_tick()
}

pub fn Cut.along(self, offset: Offset) -> Int { @normal_x * offset.x + @normal_y * offset.y }

pub fn Cut.keeps(self, offset: Offset) -> Bool { @along(offset) <= @limit }

// The cut on the far side of a joint that's `joint` ticks wide, for a stone that's `apart` away.
pub fn Cut.facing(self, apart: Offset, joint: Size) -> Cut {
  Cut {
    normal_x: -@normal_x,
    normal_y: -@normal_y,
    limit: @along(apart) - @limit - joint * normal_length - 1,
  }
}

// Cuts a stone to its blank's outline, less half a joint on every side.
pub fn Stone.of(blank: Blank, tile: Tile, joint: F32) -> Stone {
  var sum = vec2(0, 0)
  for corner in blank.corners { sum += corner }
  middle = sum.scale(1 / F32(blank.corners.size))
  corners = blank.corners.map(corner => corner - middle)
  var furthest: F32 = 0
  for corner in corners { furthest = max(furthest, corner.max_abs_component()) }
  Stone {
    center: tile.point_at(middle),
    reach: Reach.of(tile.to_ticks(furthest)) else panic("a blank is under half the tile across"),
    cuts: side_normals(corners)
      .map(normal => { Cut.at(tile, normal, extent(corners, normal) - joint / 2) }),
    corners,
  }
}

// The unit vector that points out of each side of a convex outline around the origin.
pub fn side_normals(corners: [Vec2]) -> List<Vec2> {
  var normals = List<Vec2>()
  for i, corner in corners {
    side = corners[(i + 1) % corners.size] - corner
    normal = side.perpendicular().normalize() else panic("a blank's corners differ")
    normals.push(if normal.dot(corner) < 0 { -normal } else { normal })
  }

  normals
}

// How far an outline around the origin extends in a direction.
pub fn extent(corners: [Vec2], direction: Vec2) -> F32 {
  var furthest: F32 = 0
  for corner in corners { furthest = max(furthest, corner.dot(direction)) }
  furthest
}

// Whether the stone, or its repeat on another tile, lies at this place.
pub fn Stone.covers(self, point: Point) -> Bool {
  offset = @center.offset_to(point)
  offset.x.abs() <= @reach and offset.y.abs() <= @reach and @cuts.all(cut => cut.keeps(offset))
}

// What a stone covers on one tile, it covers on every other. So the part that leaves by one edge is
// there at the opposite edge.
pub proof fn continues_over_edges(stone: Stone, here: Point, there: Point) {
  require here.repeats(there)

  claim stone.covers(here) == stone.covers(there)
}
