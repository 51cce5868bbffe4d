import random
import ./waypoint { Coordinate }

// Each pixel's height is 10 times its row, plus its column.
const numbered = Grid { side: 10, cells: List.filled_by(100, i => u16(i)) }

fn bumps_along(path: [(Coordinate, Coordinate)]) -> List<Bump> {
  ground = feel(numbered, 100, path.map(((x, y)) => Waypoint { x, y }), radius: 300)
  copy ground.ridden()
}

fn grounds(path: [(Coordinate, Coordinate)]) -> List<u16> {
  bumps_along(path).map(bump => bump.ground)
}

test "a path takes each pixel once, around corners and over the edges" {
  expect grounds([(35, 5), (35, 25), (55, 25)]) == [3, 13, 23, 24, 25]
  expect grounds([(85, 85), (115, 115)]) == [88, 99, 0, 11]
  expect grounds([(5, 0), (-11, 0)]) == [0, 9, 8]
  expect grounds([(5, 5), (6, 6), (5, 5)]) == [0]
}

test "distance is measured along the path" {
  bumps = bumps_along([(0, 0), (30, 40), (30, 20)])
  expect bumps.map(bump => bump.distance) == [0, 12.5, 25, 37.5, 50, 60, 70]
}

test "a path ends at its last waypoint, and skips no pixel" (from: (i8, i8), to: (i8, i8)) {
  bumps = bumps_along([(from.0, from.1), (to.0, to.1)])
  expect bumps.last()?.ground == numbered.at(Int(to.0).floor_div(10), Int(to.1).floor_div(10))
  for i in 1..bumps.size {
    across = (bumps[i].column - bumps[i - 1].column).floor_mod(10)
    down = (bumps[i].row - bumps[i - 1].row).floor_mod(10)
    expect across is 0 | 1 | 9 and down is 0 | 1 | 9 and (across, down) != (0, 0)
  }
}

// A pixel every 10 mm.
fn profile(heights: [u16], radius: Radius) -> Profile {
  felt = List.filled_by(heights.size, i => Bump {
    distance: F64(10 * i),
    column: i,
    row: 0,
    ground: heights[i],
    crest: heights[i],
  })

  highest = heights.max() else panic("there are heights")
  Profile {
    radius,
    felt,
    strides: List.filled(heights.size - 1, 10.0),
    highest,
    start: 0,
    end: heights.size,
  }
}

test "a large wheel bridges a joint that a small one drops into" {
  ground: [u16; 4] = [20_000, 20_000, 0, 20_000]
  expect profile(ground, radius: each(0, 9)).wheel_height(2) == 0

  large = profile(ground, radius: 26)
  expect large.wheel_height(2) == 18_000  // The sides of the triangle are 10, 24 and 26.
  expect large.wheel_height(1) == 20_000
}

test "the wheel touches the ground, and no ground is inside it" (heights: [u16; 30], size: u8) {
  ground = profile(heights, Int(size) * 2)
  radius = F64(size) * 2
  for at, below in ground.felt {
    axle = F64(ground.wheel_height(at)) / 1000 + radius
    gaps = ground.felt
      .filter(bump => (bump.distance - below.distance).abs() <= radius)
      .map(
        bump => axle
          - (radius.powi(2) - (bump.distance - below.distance).powi(2)).sqrt()
          - F64(bump.ground) / 1000
      )
    expect gaps.all(gap => gap > -0.001) and gaps.any(gap => gap < 0.001)
  }
}

type SmallRadius = Int where 10 <= it <= 65
type PixelsToRadius = Int where 1 <= it <= 9
type Radii = Int where -5 <= it <= 5

// The radius is a whole number of pixels, and spikes are higher than it, so a rounding error at the
// rim would show. The wheel goes along a row, along a column, up a 3-4-5 slope or any other way.
test "any straight stretch feels the same, wherever it lies in a longer ride" (
  radius: SmallRadius,
  fineness: PixelsToRadius,
  way: (Radii, Radii),
  seed: Int,
) {
  var rng = random.new(seed)
  (side, tile_mm) = (10 * fineness, 10 * radius)
  cells = List.filled_by(side * side, _ => if rng.below(8) == 0 { u16(65_535) } else { 0 })
  spikes = Grid { side, cells }
  for (across, down) in [(way.0, 0), (0, way.1), (3, -4), way] {
    earlier = rng.between(1, 9)
    points = [-earlier, 0, 1, 2].map(i => Waypoint { x: i * across * radius, y: i * down * radius })
    stretch = feel(spikes, tile_mm, points[1..3], radius).wheel_heights()
    start = earlier * (stretch.size - 1)
    in_one_leg = feel(spikes, tile_mm, [points[0], points[3]], radius).wheel_heights()
    expect in_one_leg[start..start + stretch.size] == stretch
    expect feel(spikes, tile_mm, points, radius).wheel_heights() == in_one_leg
  }
}
