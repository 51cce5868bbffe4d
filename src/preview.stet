// The street from above in afternoon sun, so that the artist can judge it without a game engine.
// It's lit from the saved maps alone, and repeats as they do.
import parallel
import random
import shading { Rgb, Rgba, Vec3, mix, rgb, saturate, smoothstep, vec2, vec3 }
import ./noise { Noise }
import ./street { Street }

const to_sun: Vec3 = vec3(-0.62, -0.5, 0.6).normalize_or_zero()
const halfway: Vec3 = (to_sun + vec3(0, 0, 1)).normalize_or_zero()
const sunlight = rgb(1.45, 1.28, 1.02)
const skylight = rgb(0.42, 0.48, 0.58)
const blue_sky = rgb(0.2, 0.42, 0.8)
const white_cloud = rgb(0.85, 1, 1.2)

// A packed color for each pixel.
pub fn render(street: Street) -> List<u32> {
  side = street.tile.pixels
  var rng = random.new(1)
  clouds = Noise(street.tile, 600, edit rng)
  parallel.filled_by(
    side * side,
    i => light(street, clouds, i % side, i / side).opaque().to_packed(),
  )
}

fn light(street: Street, clouds: Noise, column: Int, row: Int) -> Rgb {
  texel = street.texels.at(column, row)
  normal = normal_at(street, column, row)
  sun = sunlight * (saturate(normal.dot(to_sun)) * unshaded(street, column, row))
  open = openness(street, column, row)
  sky = skylight * open
  gloss = 1 - F32(texel.roughness) / 255
  glint = gloss.powi(2) * saturate(normal.dot(halfway)).pow(mix(4, 90, gloss.powi(2)))
  ground = Rgba.from_packed(texel.color).rgb().times(sun + sky)
  depth = F32(street.terrain.depths.at(column, row)) / 1000
  if depth == 0 { return ground + sun * (0.5 * glint) }

  // Water is level, so it mirrors the sky, except in a narrow joint, where it mirrors the stones.
  cloud = smoothstep(-0.4, 0.5, clouds.at(street.tile.pixel(column, row)))
  ground.mix(
    blue_sky.mix(white_cloud, cloud),
    0.2 * smoothstep(-0.5, 2.5, depth) * smoothstep(0.6, 1, open + depth / 30),
  )
}

fn height_mm(street: Street, column: Int, row: Int) -> F32 {
  F32(street.terrain.heights.at(column, row)) / 1000
}

fn normal_at(street: Street, column: Int, row: Int) -> Vec3 {
  vec3(
    height_mm(street, column - 1, row) - height_mm(street, column + 1, row),
    height_mm(street, column, row - 1) - height_mm(street, column, row + 1),
    2 * street.tile.mm_per_pixel(),
  ).normalize_or_zero()
}

// How steeply the ground rises from a pixel to the one that's about `x` and `y` millimeters away.
fn slope_toward(street: Street, column: Int, row: Int, x: F32, y: F32) -> F32 {
  pixel = street.tile.mm_per_pixel()
  across = (x / pixel).round().to_int() else panic("a pixel has a size")
  down = (y / pixel).round().to_int() else panic("a pixel has a size")
  if across == 0 and down == 0 { return 0 }

  rise = height_mm(street, column + across, row + down) - height_mm(street, column, row)
  rise / (vec2(F32(across), F32(down)).length() * pixel)
}

// The share of the sun that no stone hides.
fn unshaded(street: Street, column: Int, row: Int) -> F32 {
  var horizon: F32 = 0
  for step in 1..=6 {
    distance = F32(step) * 4.5
    horizon =
      max(horizon, slope_toward(street, column, row, to_sun.x * distance, to_sun.y * distance))
  }

  smoothstep(0.85, 0.35, horizon)
}

// The share of the sky that can be seen.
fn openness(street: Street, column: Int, row: Int) -> F32 {
  var hidden: F32 = 0
  for (x, y) in [(14, 4), (-4, 14), (-14, -4), (4, -14), (5, 5), (-5, 5), (-5, -5), (5, -5)] {
    hidden += saturate(slope_toward(street, column, row, F32(x), F32(y)))
  }

  1 - hidden / 8
}
